# What the tests share

This folder has no tests of its own. Those are beside the modules that they test.

**examples.tests** writes the small recipe files that the hand-written tests use.

The rest are for generated surveys, which mostly run from ../compiler.tests and ../plan.tests. A
survey is made, written out as a recipe file and compiled, and what's printed is then judged.

These two make the surveys:

- **surveys.tests** has `Survey`, which knows its own file and the wells that it asks for.
- **busy_surveys.tests** makes larger ones from a seed, of kinds that Stet would seldom generate.

These judge the result. They call none of the program's code, so that one slip can't change both.
Keep them apart from it, however alike they look.

- **plating.tests** works out which wells each plate should get.
- **bench.tests** is a pretend technician, who follows a printed plan one stroke at a time.
- **blanks.tests** checks which tubes reached the blanks, and says which warnings are due.
- **keeping.tests** works out the steps of a plan that's kept after a withdrawal.
- **refusals.tests** checks that a "no pipette can measure" refusal is true.

**checker.tests** puts them together. Its `check_survey` compiles a survey, and expects a plan that
satisfies them all, or else a refusal that's true.
