# Notes

## Open questions about the spec
- **Is an excused absence owed?** Districts differ, so it's a district rule. It isn't owed unless
  the rule says so.
- **Are requirements always weekly?** They're taken to be. A plan that's written per month has to
  be restated per week.
- **Does a short week require less?** Yes: each school day carries a fifth of the week's minutes.
- **Can extra time be banked?** No. It makes up earlier weeks, and never pays for later ones.
- **Is time that was missed before the amendment still owed?** Yes, as the service that the
  original plan required.

## Rules that must always hold
1. No delivered minute is credited to two requirements.
2. Group time counts toward individual time only at the rate that the district allows, and so does
   any other substitute.
3. Every required minute is accounted for: it's credited, excused or owed.
4. An absence never cancels more than that session would have earned, in its own week.
5. Make-up sessions never replace regular ones, and nobody is booked twice at once.
6. Minutes that can't be scheduled stay visibly owed.
