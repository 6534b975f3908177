# Notes

## Open questions
- **Whose matrices?** SPEC.md names no service. Its axes, exclusions and additions are those of GitHub Actions, so the package follows that service's published rules and writes YAML.
- **What does the job limit count?** We count the jobs that a matrix finally gives, after its exclusions and additions. A service that limits the combinations before exclusions would need more splitting.
- **What may a value be?** A text, a whole number or a Bool. Fractions, lists and nested settings aren't supported, and a version such as 3.10 has to be a text.

## Rules that must always hold
1. Every job that I asked for runs exactly once, with exactly my settings. If an exclusion removes one, an addition brings it back.
2. No job runs that I didn't ask for.
3. No matrix gives more jobs than my limit.
4. The order of my jobs, and of the settings in each, doesn't change the text.
5. A YAML reader gets back my names and values, each with its type.
6. The text is never longer than a plain list of my jobs would be.
