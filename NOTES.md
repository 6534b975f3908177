# Notes

## Open questions
- **Whose matrices?** SPEC.md names no service. Its axes, exclusions and additions are those of GitHub Actions, so the package follows that service's published rules and writes YAML.
- **What does the job limit count?** We count the jobs that a matrix finally gives, after its exclusions and additions. A service that limits the combinations before exclusions would need more splitting.
- **What may a value be?** A text, a whole number or a Bool. Fractions, lists and nested settings aren't supported, and a version such as 3.10 has to be a text.

## Rules that must always hold
1. Every job that I asked for runs exactly once, with exactly my settings. If an exclusion removes one, an addition brings it back.
2. No job runs that I didn't ask for.
3. No matrix gives more jobs than my limit.
4. The order of my jobs, and of the settings in each, doesn't change the text.
5. A YAML reader gets back my names and values, each with its type.
6. The text is never longer than a plain list of my jobs would be.

## Other rules
- "Shorter" means fewer bytes of text. A split that saves only a few bytes is still made.
- A name is never an axis if a service could misread it as one. That covers `include` and `exclude`, names that differ only in case, and a name with two values that GitHub could take for equal: `Debug` and `debug`, `1` and `"1"`, `1` and `true`, or an expression and anything else. Such settings are written in additions.
- Texts are written as they're given. An expression such as `${{ x }}` is left for the service to evaluate. Two jobs that it makes alike both run.
- Axes are in order of their names, by bytes. Their values are sorted too: Bools, then numbers, then texts.
- A matrix's axes have at most 32 combinations for each job that it gives.
- An empty list of jobs gives no matrices, and an empty text.
