# Notes

## Rules that must always hold
1. Once I have my receipt, no managed public file has my withdrawn words, however many excerpts
   they went through.
2. No job publishes my withdrawn words after that, even one that was already running.
3. Excerpts that use only other parts of my interview stay available, and can still be made.
4. If my withdrawal is interrupted, the passage stays closed, and the withdrawal can be finished.
5. My receipt and its addenda together list every file that my withdrawal pulled, and no others. My
   receipt lists every job that was stopped, and no others.
6. Editors and exporters don't wait for each other's work, and never overwrite it.
7. I get no receipt while a file that the program published, and can't trace, is still public.
8. Once my correction succeeds, every excerpt, and every public export that it didn't list as left
   alone, has the new words. No running job brings back the old ones.
9. No correction, even one that's running or interrupted, publishes a withdrawn passage, or keeps a
   withdrawal from finding it in any wording.
10. A file that I publish with `--as` has exactly what it would have had without it, and puts its
    working name nowhere in the public folder.
11. No export replaces a public file, even when two ask for the same name at once.
12. A changed file that comes back is pulled, whether or not I published it with `--as`, unless its
    name has gone to another export.
13. When `resume` succeeds, every withdrawal that was accepted before it began is finished. That
    leaves out a passage that was closed unchecked, and that no transcript turns out to have.
14. While any transcript has my words, I can withdraw them.

## Other rules
- A withdrawal is for good. Transcripts and pulled files are kept in private/.
- A cue is never split. A withdrawal takes every cue that it overlaps, however briefly.
- A piece takes only the cues that are wholly inside it, and names those that cross its edges. It
  starts where the cues before it end, and one with no cues is refused.
- A span includes its start and not its end, and may run past the end of its transcript.
- A passage is named by its interview's times. One that names an excerpt, or has no words, is
  refused as a likely mistake, unless any transcript has it, as an excerpt may if its interview was
  lost and added again. The refusal names each transcript that couldn't be read.
- A withdrawal pulls every export of each transcript that has the passage, under any name and
  whatever is in it. A file that isn't exactly an export is pulled if such a transcript was the last
  to be exported under its name, and is listed with that one's positions. A file that isn't known as
  an export is also pulled if it has such a transcript's name.
- A file that `export` published is managed for as long as it's public. If its transcript is damaged
  or lost, or has been made again with other cues and without the passage, it can't be traced. It
  stays, and a withdrawal or `trace` names it and exits with 1. Once the record is put back, or the
  file is taken out of public/, `resume` finishes.
- From when `withdraw` accepts a passage until a run has finished it, `status` lists it as not
  finished and `resume` takes it up, however earlier runs ended. If a run can't write to the
  withdrawal's folder to say so, it pulls what it can, and says to withdraw the passage again.
- Files that people put in public/ hold up nothing, and nor does a hand edit to an export whose
  transcript is sound. The receipt lists them as not checked.
- A file under a name that was exported before counts as the earlier export that it equals, or else
  as a hand edit of the latest. But once a withdrawal has finished that pulled it or had it taken
  out, new contents under its name are someone's own, such as a notice. They hold up nothing, and
  corrections ignore them, but they're still pulled for the last export's passages.
- Repeating an export doesn't change where its file came from, even from another transcript. So if
  two have the same words from different places, only the first place's withdrawals and corrections
  reach the file.
- In an archive from before exports were recorded, a file with no record counts as an export if it
  has an export's name and either begins with the export's note or has a damaged transcript. If it
  differs from its transcript's export, the transcript counts as made again if it's the newer file.
  A correction doesn't make it newer.
- An affected file is pulled whole. The rest of a closed transcript can still be cut and exported.
- Only a correction replaces a transcript or a public file. Any other command that would make the
  very same one, in its present wording, succeeds.
- Repeating a withdrawal searches again, and prints its receipt, which never changes, and then all
  its addenda in order. A file that it pulls a second time is kept beside the first, as NAME.vtt.2
  and so on.
- A repeat adds an addendum if anything was pulled since the last receipt or addendum, even by a run
  that was interrupted. It's issued on the same terms as a receipt. It lists each such file once,
  under its public name, and then the files that weren't checked. It lists no jobs, so one whose
  source was made again during its review, and that's only stopped after the receipt, is on none.
- A pulled file is listed with the positions that it had then. If an older version of the program
  pulled it and its transcript has gone, it's "at times that are no longer known". So is a stopped
  job whose source has gone.
- In an older archive, the next repeat lists what earlier ones pulled. If that archive has been
  copied, a file that was pulled twice before its receipt is listed once more.
- Where two withdrawals want the same file, only the one that pulled it lists it.
- A job that had died isn't listed as stopped. The next withdrawal removes its draft.
- A job that's suspended in the gate, or just as it enters, holds up a correction, or a withdrawal
  before it has pulled anything. Other jobs may wait behind those. The same goes for a correction
  that's suspended in the gate. A job that's suspended anywhere else holds up nobody.
- Withdrawals close their passages at once, but take turns at the rest, so one that's suspended
  holds up the others.
- If a transcript or a job's folder or record can't be read, or a public file can't be moved, a
  withdrawal stops and pulls what it can, and issues no receipt until that's mended. A job that it
  can't trace goes on, but can't publish the passage. A damaged transcript is passed over only by a
  withdrawal that named its export as untraced, once that has been taken out.
- That goes for the withdrawn interview too, for one that's lost while an excerpt has the passage or
  an untraced file has any of its words, and for one that was made again while its old export is
  public. The passage is closed unchecked. If it then turns out to be a likely mistake, `resume`
  refuses it once, and `status` lists it as refused. It stays unfinished while a transcript can't be
  read, and is unfinished again if one that has the passage is put back. An unfinished withdrawal is
  never set aside if it has a receipt, or a run has seen its passage in a transcript. If the
  interview's own export is taken out instead, the receipt is issued without that check.
- If the closed list can't be read, no job or withdrawal runs. That goes for an old copy too, which
  lacks a withdrawal that has a folder in private/withdrawals/. If there's no newer copy, have the
  editors pause, move those folders elsewhere in private/, and withdraw their passages again.
- `show` hides withdrawn words, and a receipt has none of the narrator's words.
- `add` keeps only cues' times and words, sorted by start. It refuses a file that an archive
  exported as WebVTT, and one in which more than half the cues have the times and words, present or
  earlier, of cues in one other interview. It names any transcript that it can't read to compare,
  and goes on. An `add` that has succeeded can be repeated until a correction changes the
  interview's words. After that, only a file in the present wording is a repeat.
- In WebVTT, a line of spaces doesn't end a cue, unless another cue follows with no empty line. If
  only a note follows it, the file is refused, since that could be the narrator's words.
- A text export turns <v Ann> into "Ann: ", and drops whatever else looks like a tag, even <laughs>.
- A name is up to 200 ASCII letters, digits, - and _.
- private/ is closed to all but its owner and group. To share an archive between accounts, give
  them one group and a umask of 002.

### Public names
- An export belongs to the transcript that it was made from, and not to one that has its name.
  Reports list files in the order of their public names.
- A file that's exactly the export of the transcript of its name is that transcript's, unless it's
  recorded as another's. Any other whose record can't be read can't be traced, and isn't pulled.
  Once the record is put back, all goes on as if it had been sound.
- If an edited file is taken out instead, it still can't be traced should it come back, though it's
  pulled for the last export's passages. Putting the record back settles that, until the name has
  gone to another export.
- If an export is interrupted as it publishes, under a name that another transcript had or also
  wanted, a hand-edited file of that name can't be traced. The next export to succeed under that
  name settles it. If a withdrawal had freed the name, or frees it later, a changed file is pulled
  for either transcript's passages.

### Corrections
- A correction goes by the interview's name and times, as a withdrawal does, so it also reaches the
  excerpts of a lost interview of the same name.
- `correct` reads its file as `add` does. Each cue replaces the words of the one with exactly its
  times, and cues that share their times all have to be given, in order.
- A cue with no match, or a name that isn't an interview's, exits with 1. Otherwise, to change a
  withdrawn cue exits with 3. A refusal changes nothing.
- A file is refused with 1, before withdrawn cues are considered, if more than half its cues would
  change to the words, present or earlier, of cues with the same times in one other interview. A cue
  that's skipped, or given as it is, isn't one that would change. Like `add`, it names any
  transcript that it can't read to compare, and goes on.
- A cue in a wording that it had earlier is skipped and named, unless there's `--revert`. A
  withdrawn cue that's skipped, or given as it is, is no change.
- Every run brings excerpts and public exports up to date with all the interview's corrections. So
  it also finishes one that was interrupted, and updates an export that has come back.
- An export is left alone if it was edited by hand, can't be traced or has a closed passage. It's
  listed if it was exported in an older wording of this interview, or shows one. If it's both edited
  and untraced, it's listed whenever it quotes the interview. People's own files aren't listed.
- An export in an older wording is traced like any other, and if it isn't edited, a receipt doesn't
  list it as not checked. The same words from another place aren't another wording.
- A public file keeps its permissions, and isn't touched if only tags that it drops have changed.
- A transcript that can't be read, or a file that can't be replaced, is named. The rest is done,
  and the run exits with 1 and prints no lists.
- A job starts with the present words, even from an excerpt that a correction has yet to reach. If
  they're no longer the present words when it would finish, it exits with 1, or with 3 if it also
  has a closed passage.
- Corrections and adds take turns, so one that's suspended holds up the others.
- If an interview's list of corrections can't be read, it can't be corrected, and no job can quote
  it. Without that list, only each cue's first and present wordings are known. An interview that's
  added in place of a lost one starts with no corrections.
