# Notes

## Open questions
None.

## Rules that must always hold
They hold with any choice of matrices and axes.
1. Every job that I asked for runs exactly once, with exactly my settings, and no other job runs. If an exclusion removes one of mine, an addition brings it back.
2. The same holds on a service that ignores case and type, and evaluates expressions, whichever single value each expression gives. So no exclusion or addition has to tell lookalikes apart, not even a number or a Bool from a text that spells it in binary.
3. No matrix gives more jobs than my limit, counted after its exclusions and additions.
4. The order of my jobs, and of the settings in each, doesn't change the text.
5. A YAML reader gets back my names and values, each with its type. That covers YAML 1.1, 1.2 and readers that are lax about case, underscores and short dates.
6. A text has quotes either everywhere or nowhere, whether it's a name or a value, and whatever else is in my list.
7. The text is never longer than a plain list of my jobs would be.
8. A full grid never gets a longer text than cutting one or two of its axes into even pieces would give, whatever its values are, wherever that cut keeps my limit, my choices and the other rules.
9. My list is refused exactly when the limit, one of its jobs or one of my choices has a fault that README.md lists. I'm told that a number of matrices is too few only when no answer could exist.
10. I never get more matrices than I allowed. If the answer that I'd get without choosing a number has few enough, I get that same answer.
11. When I name the axes, every matrix has exactly those, in my order, or none. In every exclusion and addition my names come first, in my order, and the others follow by their bytes.

## Other rules
- "Shorter" means fewer bytes of text, so another matrix costs only its bytes, and a split is made even to save a few.
- An empty list of jobs gives no matrices, and an empty text.
- Axes that I didn't name are in order of their names, by bytes. An axis's values are always sorted: Bools, then numbers, then texts.
- A matrix has the axes that I named if it would be just as long without them.
- If some jobs spell a named axis in another case, the name is accepted, and those jobs go in a matrix without axes.
- Lookalikes ignore case in every script, so `σ` looks like `ς`, and `ß` like `ss`. `true` looks like 1, and `false` like 0.
- A text looks like a number or a Bool if it spells that number in decimal, or as `0x`, `0o` or `0b` and digits of that base, in either case. Spaces and U+FEFF around it are ignored, and a text with nothing else is 0. Two texts are compared as texts, so `0b1` doesn't look like the text `1`.
- Each matrix is judged by itself, so lookalikes, or two spellings of a name, never clash across matrices.
- An expression is written as it's given, for the service to evaluate. Two jobs that it makes alike both run.
- A text that begins with a digit has quotes if it's spelled like a number or a date. It's spelled like a number if, ignoring case and underscores, it's digits with an optional fraction and exponent (`010`, `3.`, `1_0e3`), or `0x`, `0o` or `0b` and digits of that base (`0X1F`). YAML 1.1 also takes `0x_` for one. It's spelled like a date if it's four digits, one or two, and one or two, with `-` between them (`2027-1-9`), whether or not there's such a day.
- `expand` ignores an exclusion that names something other than an axis, and `to_yaml` writes it, though GitHub would refuse it.
