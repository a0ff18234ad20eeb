# forkjoin

A Stet package that gives parallel tasks private revisions of typed variables, and rejoins them by
each variable's merge policy. SPEC.md describes it.
