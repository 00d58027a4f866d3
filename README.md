# Who Has the Feed Controls

A control relay that passes a fish farm's machines between the barge and two shore desks.
