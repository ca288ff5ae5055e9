# Notes

## Open questions
SPEC.md is a brief, so these were decided here. Where there was a choice, it errs toward reporting a conflict.
- **How does the server learn what's active?** Handhelds tell it, by OPEN, OUT and CLOSE. Work that conflicts is still recorded, since the server only advises, and unrecorded work would be invisible to the next supervisor.
- **When will overdue work end?** Nobody knows, so no clear period is offered that depends on its ending. Work that isn't overdue yet is expected to end on time, with no margin.
- **How does a hazard get past a floor or a wall?** By a grating, the edge of a deck or the end of a wall that is within the rule's distance of both jobs. Wind and ventilation aren't modelled.
- **Who may close work?** Any supervisor who has a token, since work outlasts a shift.

## Rules that must always hold
1. A clash between two jobs is found whichever one is proposed first.
2. Overdue work counts as active until it is closed.
3. I'm never told that a job is clear while open work would endanger it or be endangered by it, on my deck, above or below.
4. I'm never told that a job is clear if too few fire pumps, or other safety equipment, would be available at any moment of it.
5. The period that I'm offered is clear, and no earlier one is.
6. A shortened reply keeps the exact number of conflicts and never looks like a clearance.
7. Work that the server has confirmed stays on record until someone closes it, whatever crashes, and however datagrams are repeated or delayed.
