# Notes

## Open questions
- **Should an interview that's gone get a receipt?** Once its untraced export is taken out, `resume`
  finishes, as asked. But nothing can then check the passage's times, so a mistyped one gets a
  receipt too.
- **Is an older WebVTT export that differs from its transcript a hand edit?** It has no record, so
  today the files' times decide. A copy of the archive that doesn't keep times can get that wrong
  either way. The alternative is to hold up the receipt for every such file.
- **Should an addendum list jobs?** Today it lists only files. A job whose source is made again
  during its review is stopped only when it's approved, and if that's after the receipt, it's on
  none, against rule 5. It can't publish the passage.

## Rules that must always hold
1. Once I have my receipt, no managed public file has my withdrawn words, however many excerpts
   they went through.
2. No job publishes my withdrawn words after that, even one that was already running.
3. Excerpts that use only other parts of my interview stay available, and can still be made.
4. If my withdrawal is interrupted, the passage stays closed, and the withdrawal can be finished.
5. My receipt and its addenda together list every file that my withdrawal pulled, and no others. My
   receipt lists every job that was stopped, and no others.
6. Editors and exporters don't wait for each other's work, and never overwrite it.
7. I get no receipt while a file that the program published, and can't trace, is still public.

## Other rules
- A withdrawal is for good. Transcripts and pulled files are kept in private/.
- A cue is never split. A withdrawal takes every cue that it overlaps, however briefly.
- A piece takes only the cues that are wholly inside it, and names those that cross its edges. It
  starts where the cues before it end, and one with no cues is refused.
- A span includes its start and not its end, and may run past the end of its transcript.
- A passage is named by its interview's times. One that names an excerpt, or has no words, is
  refused as a likely mistake.
- A withdrawal pulls NAME.vtt and NAME.txt for each transcript NAME that has the passage, whatever
  is in them.
- A file that `export` published is managed for as long as it's public. If its transcript is damaged
  or lost, or has been made again with other cues and without the passage, it can't be traced. It
  stays, and a withdrawal or `trace` names it and exits with 1. Once the record is put back, or the
  file is taken out of public/, `resume` finishes. That goes for a repeat too, which `status`
  lists as not finished until then.
- Files that people put in public/ hold up nothing, and nor does a hand edit to an export whose
  transcript is sound. The receipt lists them as not checked.
- A file under a name that was exported before counts as the earlier export that it equals, or else
  as a hand edit of the latest. But once a withdrawal has finished that pulled it or had it taken
  out, new contents under its name are someone's own, such as a notice.
- Repeating an export doesn't change where its file came from.
- In an archive from before exports were recorded, a file with no record counts as an export if it
  has an export's name and either begins with the export's note or has a damaged transcript. If it
  differs from its transcript's export, the transcript counts as made again if it's the newer file.
- An affected file is pulled whole. The rest of a closed transcript can still be cut and exported.
- A transcript or a public file is never replaced. A command that would make the very same one
  succeeds.
- Repeating a withdrawal searches again, and prints its receipt, which never changes, and then all
  its addenda in order. A file that it pulls a second time is kept beside the first, as NAME.vtt.2
  and so on.
- A repeat adds an addendum if anything was pulled since the last receipt or addendum, even by a run
  that was interrupted. It's issued on the same terms as a receipt. It lists each such file once,
  under its public name, and then the files that weren't checked.
- A pulled file is listed with the positions that it had then. If an older version of the program
  pulled it and its transcript has gone, it's "at times that are no longer known". So is a stopped
  job whose source has gone.
- In an older archive, the next repeat lists what earlier ones pulled. If that archive has been
  copied, a file that was pulled twice before its receipt is listed once more.
- Where two withdrawals want the same file, only the one that pulled it lists it.
- A job that had died isn't listed as stopped. The next withdrawal removes its draft.
- A job that's suspended in the gate, or just as it enters, holds up a withdrawal before it has
  pulled anything. Other jobs may wait behind that withdrawal. A job that's suspended anywhere else
  holds up nobody.
- Withdrawals close their passages at once, but take turns at the rest, so one that's suspended
  holds up the others.
- If a transcript or a job's folder or record can't be read, or a public file can't be moved, a
  withdrawal stops and pulls what it can, and issues no receipt until that's mended. A job that it
  can't trace goes on, but can't publish the passage. A damaged transcript is passed over only by a
  withdrawal that named its export as untraced, once that has been taken out.
- That goes for the withdrawn interview too, for one that's lost while an excerpt has the passage or
  an untraced file has any of its words, and for one that was made again while its old export is
  public. The passage is closed unchecked. If it then turns out to be a likely mistake, `resume`
  refuses it once, and `status` lists it as refused. If the interview's own export is taken out
  instead, the receipt is issued without that check.
- If the closed list can't be read, no job or withdrawal runs. That goes for an old copy too, which
  lacks a withdrawal that has a folder in private/withdrawals/. If there's no newer copy, have the
  editors pause, move those folders elsewhere in private/, and withdraw their passages again.
- `show` hides withdrawn words, and a receipt has none of the narrator's words.
- `add` keeps only cues' times and words, sorted by start. It refuses a file that an archive
  exported as WebVTT, and one with the same cues as another interview.
- In WebVTT, a line of spaces doesn't end a cue, unless another cue follows with no empty line. If
  only a note follows it, the file is refused, since that could be the narrator's words.
- A text export turns <v Ann> into "Ann: ", and drops whatever else looks like a tag, even <laughs>.
- A name is up to 200 ASCII letters, digits, - and _.
- private/ is closed to all but its owner and group. To share an archive between accounts, give
  them one group and a umask of 002.
