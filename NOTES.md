# Notes

## Open questions
- **Should the holder have to agree to a handover?** The spec's only condition is that the settings match, so any desk that matches may take over.
- **Should a stop from the barge stay in force?** Here it does, until the barge lifts it, since otherwise the shore could undo it a moment later. So the crew has to unlock the machines before they leave.
- **What is the order of an ordered stop?** Here it's dosers, then blowers once the pipe is blown clear, then selectors.

## Rules that must always hold
1. A machine has at most one operator, and nobody else can start it or change its settings.
2. Machines that share a running pipe have the same operator.
3. I only get a machine when my controls match it, so a handover never makes a setting jump beyond its tolerance.
4. A stop from the barge always gets through, whoever holds control, and the shore can't undo it.
5. When a desk is lost, everything that it was running stops, in order and within a fixed time.
