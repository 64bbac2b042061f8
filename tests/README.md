# Where a test goes
A test goes in the file for its subject, whichever ticket it came from.

| File | Subject |
|-|-|
| ../routes.tests | Exploring, closing and what's learned, with no failures and no forgetting |
| strikes.tests | Which failures put a step to rest, and what ends a rest |
| retry_waits.tests | When a resting step is retried |
| retry_paths.tests | Which paths its careful and free retries take |
| fallback.tests | Retries while no path is usable |
| forgetting.tests | Which totals are forgotten, and what that changes |
| batch_size.tests | How soon a size follows a change, and how many trips it has explore |
| limit.tests | Totals at the limit and beyond it |
| rounding.tests | The two bounds on rounding, against the exact fit |
| singular.tests, sliding.tests | Hand-picked paths that are nearly mixes of each other |
| large.tests | Networks with too many paths to list |
| model.tests | All the rules at once, on random calls, against a slow model |
| ../core/NAME.tests | That module by itself |
| ../test/readme.sh | README.md's example, in a project of its own. `stet test --scripts` runs it |

The other files have no tests, and hold what those share.

| File | What it has |
|-|-|
| networks.tests | Networks, with their steps' true delays |
| sender.tests | `Sender`, which runs trips. You choose which paths work, and how late each report comes |
| learners.tests | Learners and options to start from |
| exact_fit.tests | The least-squares fit in exact arithmetic |
| ../core/samples.tests | Graphs by number, and slow ways to list their paths and find their rank |

The model and the exact fit share no code with what they check. Keep it that way, or one slip could change both.
