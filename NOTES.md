# Notes

## Rules that must always hold
1. A field that's renamed or nested keeps its data.
2. A new field never inherits data, even if it reuses the name of a dropped one.
3. Nothing that I record later, such as a new default, alters how my old rows read.
4. I never lose precision unless I allowed it for that field.
5. A translated filter picks exactly the old rows that the filter would pick once they were read.
6. A row that I'm given fits the layout that I asked for.
7. A list of changes is recorded whole or not at all.
