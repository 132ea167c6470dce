# Notes

## Open questions
The brief leaves these open. Each says what the app does today.

- **What if a limit is lowered, or a rating raised, under people who are already booked?** The supervisor is told which upcoming turns would no longer fit, and the change is saved only if they agree to reopen those. Turns that have started are facts, and stay. So a limit that's lowered at noon can be below what someone has already done. They're then shown as over it, and get no more turns that day.
- **Is changing stations at each break a rule or a habit?** It's a rule here, even if that leaves a turn open.
- **Can a lapsed qualification come back?** Yes, when a supervisor signs the person off again, as after retraining. A supervisor could also withdraw a current qualification and record it afresh. That's trusted to them.
- **Should a longer round count for more strain?** It doesn't. A rating is for one turn, however long.
- **May a supervisor mark their own turn as worked?** Yes, since a line may have only one supervisor.
- **Can work that broke a rule be recorded afterward?** No. A late entry has to fit like any other booking.

## Rules that always hold
A *round* is the time between two breaks. A *turn* is one station for one round of one day.

1. Nobody is booked beyond their daily limit for wrists, shoulders or back.
2. When two people claim the same turn, just one gets it, and the other is told.
3. Only a turn that a supervisor marks as worked renews a qualification. Claiming one doesn't, and taking a mark back takes its renewal back.
4. A turn can't be marked as worked before it starts.
5. Nobody is booked at a station unless they're qualified for it on that day.
6. Nobody is at two stations at once, or at the same one on both sides of a break.
7. Nobody learns of someone's light duty but that person and the supervisors.

| Who | May see | May do |
|-|-|-|
| A visitor | The sign-in form | Sign in, accept an invitation, or reset their password |
| An operator | The board, the stations, everyone's strain and qualifications, and their own light duty | Claim a turn for themselves, and give it back, until it starts |
| A supervisor | All that, and the suggestions, everyone's light duty and their email addresses | Rate stations, set limits and rounds, record qualifications, book and unbook anyone, mark turns, and invite or disable operators |
| An admin | The same | The same, and give out roles |

## Other rules
- Nobody joins without an invitation.
