# Notes

## Open questions
None.

## Rules that must always hold
They hold with any choice of matrices and axes.
1. Every job that I asked for runs exactly once, with exactly my settings. If an exclusion removes one, an addition brings it back.
2. No job runs that I didn't ask for.
3. No matrix gives more jobs than my limit.
4. The order of my jobs, and of the settings in each, doesn't change the text.
5. A YAML reader gets back my names and values, each with its type. That covers YAML 1.1, 1.2 and readers that are lax about case, underscores and short dates.
6. The text is never longer than a plain list of my jobs would be.
7. My list is refused exactly when the limit, one of its jobs or one of my choices has a fault that README.md lists.
8. A service that ignores case and type, and evaluates expressions, runs each of my jobs exactly once and no others, whichever value each expression turns out to be. An expression is taken to stand for one value, so this promises nothing of one that gives a list.
9. I never get more matrices than I allowed, and I'm told that a number is too few only when no answer could exist.
10. If the answer that I'd get without choosing a number has few enough matrices, I get that same answer.
11. When I name the axes, every matrix has exactly those, in my order, or none. In every exclusion and addition my names come first, in my order, and the others follow by their bytes.
12. A text has quotes either everywhere or nowhere, whether it's a name or a value, and whatever else is in my list.
13. A full grid never gets a longer text than cutting one or two of its axes into even pieces would give, whatever its values are, wherever that cut keeps my limit, my choices and the other rules.
14. No exclusion or addition has to tell a number or a Bool from a text that spells the same number in binary.

## Other rules
- The job limit counts the jobs that a matrix finally gives, after its exclusions and additions.
- "Shorter" means fewer bytes of text, so another matrix costs only its bytes. A split that saves only a few is still made.
- Two different values are lookalikes if GitHub could take them for equal: `Debug` and `debug`, `1` and `"1"`, `1` and `true`, or an expression and anything else. Case is ignored in every script, so `σ` looks like `ς`, and `ß` like `ss`.
- A text looks like a number or a Bool if it spells that number in decimal, or as `0x`, `0o` or `0b` and digits of that base, in either case. Spaces and U+FEFF around it are ignored, and a text with nothing else is 0. Two texts are still compared as texts, so `0b1` doesn't look like the text `1`.
- Each matrix is judged by itself. No exclusion or addition gives an axis's name a lookalike of one of that axis's values, so lookalikes may share an axis that no entry names. They don't split a full grid that's within the limit.
- An axis's name never appears in another case in the same matrix, and `include` and `exclude`, in any case, are never axes.
- A text that begins with a digit is spelled like a number if, ignoring case and underscores, it's digits with an optional fraction and exponent (`20`, `010`, `3.`, `3.10`, `1_000`, `1234e56`), or `0x`, `0o` or `0b` and digits of that base. YAML 1.1 also takes `0x_` for one. It's spelled like a date if it's four digits, one or two, and one or two, with `-` between them, whether or not there's such a day. So `3.10`, `0X1F`, `1_0e3` and `2027-1-9` have quotes, and `1.75.0` doesn't.
- Texts are written as they're given. An expression such as `${{ x }}` is left for the service to evaluate, and is never refused as a value, even if it could give a list. Two jobs that it makes alike both run.
- Axes that I didn't name are in order of their names, by bytes. An axis's values are always sorted: Bools, then numbers, then texts.
- When I name the axes, a matrix goes without them only where that's shorter, or the search finds no way to have them. In a tie it has them.
- A name that I give as an axis only has to be in one job. If other jobs spell it in another case, it's still accepted, and those jobs go in a matrix without axes.
- To meet my choices, the jobs of lookalikes are listed as additions where that lets the others keep their axes.
- A matrix's axes have at most 32 combinations for each job that it gives.
- `expand` ignores an exclusion that names something other than an axis, and `to_yaml` writes it, though GitHub would refuse it. `plan` makes none.
- An empty list of jobs gives no matrices, and an empty text.
