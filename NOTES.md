# Notes

## Open questions
- **Should a withdrawal also destroy the private copies?** The spec says that files are moved out
  of the public folder, so nothing is erased. The words stay in the private folder.
- **Can a narrator take a withdrawal back?** The spec doesn't say so, so a passage stays closed for
  good, even after its receipt.
- **Is a corrected transcript the same interview?** It's added under a new name and counts as
  another one, since its times may differ. A passage has to be withdrawn from each.

## Rules that must always hold
1. Once I have my receipt, no managed public file has my withdrawn words, however many excerpts
   they went through.
2. No job publishes my withdrawn words after that, even one that was already running.
3. Excerpts that use only other parts of my interview stay available, and can still be made.
4. If my withdrawal is interrupted, the passage stays closed, and the withdrawal can be finished.
5. My receipt lists every file that was pulled and every job that was stopped, and no others.
6. Editors and exporters don't wait for each other's work, and never overwrite it.
