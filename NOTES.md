# Notes

There are no open questions. The known exceptions to these rules are under Limits in README.md.

## Rules that must always hold
1. Once I have my receipt, no managed public file has my withdrawn words, however many excerpts
   they went through. No job publishes them after that, even one that was already running.
2. Excerpts that use only other parts of my interview stay available, and can still be made.
3. If my withdrawal is interrupted, the passage stays closed, and the withdrawal can be finished.
   When `resume` succeeds, every withdrawal that was accepted before it began is finished, except of
   a passage that was closed unchecked and that no transcript turns out to have.
4. My receipt and its addenda together list every file that my withdrawal pulled, and no others. My
   receipt lists every job that was stopped, and no others.
5. Editors and exporters don't wait for each other's work, and never overwrite it. No export
   replaces a public file, even when two ask for the same name at once.
6. I get no receipt while a file that the program published, and can't trace, is still public.
7. Once my correction succeeds, every excerpt, and every public export that it didn't list as left
   alone, has the new words. No running job brings back the old ones.
8. No correction, even one that's running or interrupted, publishes a withdrawn passage, or keeps a
   withdrawal from finding it in any wording.
9. A file that I publish with `--as` has exactly what it would have had without it, and puts its
   working name nowhere in the public folder.
10. A changed file that comes back is pulled, whether or not I published it with `--as`, unless its
    name has gone to another export.
11. While any transcript has my words, I can withdraw them.

## Other rules

### Transcripts
- A name is up to 200 ASCII letters, digits, - and _.
- A span includes its start and not its end, and may run past the end of its transcript.
- A piece takes only the cues that are wholly inside it, and names those that cross its edges. It
  starts where the cues before it end, and one with no cues is refused.
- `add` and `correct` keep only cues' times and words, sorted by start. They refuse a file that an
  archive exported as WebVTT.
- In WebVTT, a line of spaces doesn't end a cue, unless another cue follows with no empty line. If
  only a note follows it, the file is refused, since that could be the narrator's words.
- A text export turns <v Ann> into "Ann: ".
- Only a correction replaces a transcript or a public file. Any other command that would make the
  very same one, in its present wording, succeeds. So an `add` that has succeeded can be repeated
  until a correction changes its words, even if another interview has come to resemble it.
- `show` hides withdrawn words, and a receipt has none of the narrator's words.

### Sharing an archive
- private/ is closed to all but its owner and group. To share an archive between accounts, give
  them one group and a umask of 002.
- A job that's suspended in the gate, or just as it enters, holds up a correction, or a withdrawal
  before it has pulled anything. Other jobs may wait behind those. The same goes for a correction
  that's suspended in the gate. A job that's suspended anywhere else holds up nobody.
- Withdrawals close their passages at once, but take turns at the rest. Corrections and adds take
  turns too. So one that's suspended holds up the others that it takes turns with.

### Mistakes
- A passage that names an excerpt is a likely mistake, like one with no words, unless any transcript
  has it. The refusal names each transcript that couldn't be read.
- A passage is closed unchecked if its interview can't be read, is lost while an untraced file has
  any of its words, or was made again while its old export is public.
- If it then turns out to be a likely mistake, it's set aside, and `status` lists it as refused. It
  stays unfinished while a transcript can't be read. An unfinished withdrawal is never set aside if
  it has a receipt, or a run has seen its passage in a transcript.

### What's pulled
- A withdrawal pulls, whole, every export of each transcript that has the passage, under any name
  and whatever is in it. A file that isn't known as an export is pulled if it has such a
  transcript's name.
- Where two withdrawals want the same file, only the one that pulled it lists it.
- A file that's pulled a second time is kept beside the first, as NAME.vtt.2 and so on.
- A job that had died isn't listed as stopped. The next withdrawal removes its draft.

### What holds up a receipt
- If a transcript or a job's folder or record can't be read, the withdrawn interview is lost, or a
  public file can't be moved, a withdrawal stops and pulls what it can, and issues no receipt until
  that's mended. A job that it can't trace goes on, but can't publish the passage.
- A damaged transcript or a lost interview is passed over only by a withdrawal that named its export
  as untraced, once that has been taken out. If that was the withdrawn interview's own export, the
  receipt is issued without the check for a mistake.
- From when `withdraw` accepts a passage until a run has finished it, `status` lists it as not
  finished, however earlier runs ended. If a run can't write to the withdrawal's folder to say so,
  it pulls what it can, and says to withdraw the passage again.
- If the closed list can't be read, no job or withdrawal runs. That goes for an old copy too, which
  lacks a withdrawal that has a folder in private/withdrawals/. If there's no newer copy, have the
  editors pause, move those folders elsewhere in private/, and withdraw their passages again.

### Receipts and addenda
- Reports list files in the order of their public names.
- A pulled file is listed with the positions that it had then, and a changed one with those of its
  name's last export. If those weren't kept and its transcript has gone, it's "at times that are no
  longer known". So is a stopped job whose source has gone.
- A repeat adds an addendum if anything was pulled since the last receipt or addendum, even by a run
  that was interrupted. It's issued on the same terms as a receipt. It lists each such file once,
  under its public name, and then the files that weren't checked. It lists no jobs, so one whose
  source was made again during its review, and that's only stopped after the receipt, is on none.

### Which export a file is
- A file that `export` published is managed for as long as it's public.
- A file under a name that was exported before counts as the earlier export that it equals, or else
  as a hand edit of the latest. It's only someone's own once a withdrawal has finished that pulled
  that export or had it taken out.
- Repeating an export doesn't change where its file came from, so only that place's withdrawals and
  corrections reach it. The same words from another place aren't another wording.
- An unedited export in an earlier wording isn't listed as not checked.
- A file that's exactly the export of the transcript of its name is that transcript's, unless it's
  recorded as another's. Any other whose record can't be read can't be traced, and isn't pulled.
- If such a file is edited, and is taken out to let a withdrawal finish, it still can't be traced
  should it come back, though it's pulled for the last export's passages. Putting the record back
  settles that, until the name has gone to another export.
- If an export is interrupted as it publishes, under a name that another transcript had or also
  wanted, the next export to succeed under that name settles whose a hand edit is. If a withdrawal
  had freed the name, or frees it later, a changed file is pulled for either transcript's passages.

### Corrections
- A correction is refused with 1 for a cue with no match, a name that isn't an interview's, or
  another interview's words. Only after those is it refused with 3 for changing a withdrawn cue. A
  refusal changes nothing.
- A cue that's skipped, or given as it is, counts as no change for those refusals.
- Every run brings excerpts and public exports up to date with all the interview's corrections, so
  it also updates an export that has come back.
- An export that's left alone is listed if it was exported in an earlier wording of this interview,
  or shows one. If it's both edited and untraced, it's listed whenever it quotes the interview.
  People's own files aren't listed.
- A public file keeps its permissions, and isn't touched if only tags that it drops have changed.
- If a transcript can't be read or a file can't be replaced, the rest is done, and the run exits
  with 1 and prints no lists.
- A job starts with the present words even from an excerpt that a correction has yet to reach. One
  whose draft has both old words and a closed passage exits with 3.
- If an interview's list of corrections can't be read, it can't be corrected, and no job can quote
  it. Without that list, only each cue's first and present wordings are known. An interview that's
  added in place of a lost one starts with no corrections.

### Archives from earlier versions
- In an archive from before exports were recorded, a file with no record counts as an export if it
  has an export's name and either begins with the export's note or has a damaged transcript. If it
  differs from its transcript's export, the transcript counts as made again if it's the newer file.
  A correction doesn't make it newer.
- In one from before there were addenda, the next repeat lists what earlier ones pulled. If that
  archive has been copied, a file that was pulled twice before its receipt is listed once more.
