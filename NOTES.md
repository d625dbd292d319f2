# Notes

## Open questions
SPEC.md doesn't settle these. Each has the answer that the program gives today.

- **Who pays a project's part of a dataset once its grant has ended?** Nobody: that part is
  unclaimed. One grant's charge doesn't rise because another ran out.
- **Does an outer marker pay for days that an inner one leaves open?** No, they're unclaimed.
- **May two grants pay for one branch on one day?** No. Such a marker is faulty.
- **What is an estimated day?** Any day without a survey of its own. With one survey a month, that
  is nearly every day.
- **How large is a folder that no survey could read?** It's listed as estimated, with an unknown
  size, and weighs nothing. So its cost is spread over all the space that is known.

## Rules that must always hold
1. The charges and the unclaimed share add up to the bill, to the cent.
2. No grant pays for a day outside its dates.
3. Linking to a dataset twice never increases a project's share.
4. Space that couldn't be read is always labeled as estimated, and so is a day with no survey.
5. Every byte is counted once, however many names it has.
6. Nobody pays a cent or more above their exact share.
7. A survey changes nothing in the storage, and a saved survey is never lost or half written.
