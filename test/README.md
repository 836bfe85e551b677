# The scripts
`stet test --scripts` runs each `check_*.py` on the built program. To run one by itself, build the
program and give its path, as in `PROGRAM=tmp/main test/check_help.py`.

| Script | What it checks |
|-|-|
| check_small_cards.py | Cards of up to 200 seeds, against a search of every plan |
| check_lab_cards.py | Cards of a lab's usual size, against a quicker exact search |
| check_large_cards.py | Cards that are too large for either, against known answers |
| check_ways_forward.py | The ways forward, against an exact search of each bench |
| check_other_shapes.py | The two cards of another shape that the main README.md describes |
| check_small_waits.py | The wait for small tests, at every extreme of rates and limits |
| check_tight_waits.py | The wait for large tests on a bench that's only just large enough |
| check_roomy_waits.py | The wait for large tests on a bench with room to spare |
| check_help.py | The options that `--help` names |

The other files are helpers.

| Helper | What it has |
|-|-|
| terms.py | `Request` and `Plan`, and the short way to write a request, as in `90 80 5 10 25 8` |
| program.py | Running the program, with a time limit or without, and reading its card back |
| cards.py | The checks on all that a card says |
| exact.py | The searches in exact fractions, which have to stay independent of the program |
| draws.py | Drawing requests for large tests |

slow/lab_sizes.sh and slow/long_waits.sh run the lab's cards and the long waits on many more
requests. Each takes about ten minutes, so the gate leaves them out.
