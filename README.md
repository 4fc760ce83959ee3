# narrator

`narrator` is a Linux command for people who edit and publish oral histories. It cuts timed
transcripts into excerpts and publishes them in a folder. When someone who was interviewed takes
back part of what they said, it finds that passage in every excerpt, removes the public files that
have it, stops any work that would publish it, and prints a receipt. It also takes a correction to
wherever the words are quoted. Any number of people can work on one archive at once.

## Publish an excerpt, and withdraw a passage

Build the program with `stet release -o out/narrator`, and put out/ on your PATH.

An *interview* comes in as a WebVTT file, the usual format for captions. It's a list of *cues*, each
of which is a few words with the times at which they start and end. This one has three:

    cat > ann.vtt <<END
    WEBVTT

    00:00.000 --> 00:10.000
    <v Ann>We sailed at dawn.

    00:10.000 --> 00:20.000
    <v Ann>My brother hid the money.

    00:20.000 --> 00:30.000
    <v Ann>The harbor froze that year.
    END

These commands make an archive in a folder called history, and add the interview. They then make an
*excerpt* of it and two more from that one, and *export* those two to history/public/:

    narrator history init
    narrator history add ann ann.vtt
    narrator history cut middle ann@0:10-0:30
    narrator history combine reel middle@0:10-0:20 middle@0:00-0:10
    narrator history cut winter middle@0:10-0:20
    narrator history export reel
    narrator history export winter --format txt

Now Ann asks to take back what she said about her brother. A *passage* is named by its interview and
its times there, wherever it has been quoted since:

    narrator history withdraw ann@0:12-0:15

That leaves only winter.txt in history/public/, and prints a receipt like this:

    Receipt for withdrawal 1
    Passage:  ann@00:00:12.000-00:00:15.000
    Closed:   2027-01-09T09:00:00.211881Z
    Finished: 2027-01-09T09:00:00.221594Z

    Pulled from the public folder:
      reel.vtt at 00:00:10.000-00:00:20.000

    Jobs stopped: none

    Kept private from now on:
      ann at 00:00:10.000-00:00:20.000
      middle at 00:00:00.000-00:00:10.000 (made from ann@00:00:10.000-00:00:30.000)
      reel at 00:00:10.000-00:00:20.000 (made from middle@00:00:10.000-00:00:20.000 middle@00:00:00.000-00:00:10.000)

A cue is never split, so the withdrawal took the whole cue that it touched. The passage is closed
for good, and the rest of the interview can still be cut and exported.

To fix a word, give `correct` the whole transcript, or just the cues that change:

    cat > fix.vtt <<END
    WEBVTT

    00:20.000 --> 00:30.000
    <v Ann>The harbour froze that year.
    END

    narrator history correct ann fix.vtt

That prints:

    Cues corrected:
      ann@00:00:20.000-00:00:30.000

    Excerpts updated:
      middle
      reel
      winter

    Public files updated:
      winter.txt

    Public files left alone: none

## Commands

Each command follows `narrator ARCHIVE`. A time is MM:SS or HH:MM:SS, with up to three decimal
places. A *transcript* is an interview or an excerpt.

| Command | What it does |
|-|-|
| `init` | Makes the archive, with its public/ and private/ folders |
| `add NAME FILE` | Adds an interview from a WebVTT file |
| `correct INTERVIEW FILE` | Changes its cues' words wherever they're quoted. `--revert` allows an earlier wording |
| `cut NAME SOURCE@FROM-TO` | Makes a private excerpt of an interview or of another excerpt |
| `combine NAME PIECE...` | Joins pieces, each `SOURCE` or `SOURCE@FROM-TO` |
| `export NAME` | Publishes public/NAME.vtt, or NAME.txt with `--format txt`. `--as PUBLIC` gives the file another name |
| `trace INTERVIEW@FROM-TO` | Shows where a passage is, and changes nothing |
| `withdraw INTERVIEW@FROM-TO` | Closes it, stops its jobs, pulls its files and prints the receipt and any addenda |
| `resume` | Finishes any withdrawals that were interrupted or held up |
| `status` | Lists the transcripts, running jobs and withdrawals |
| `show NAME` | Prints a transcript, with where each cue was said |

`cut`, `combine` and `export` are *jobs*. With `--review`, a job shows its draft and waits for a
yes. The exit code is 3 if a withdrawal refused or stopped the job or correction, 2 for a wrong
command line, and 1 for any other failure.

`export smith-take2 --as winter` publishes public/winter.vtt, with just what smith-take2.vtt would
have had. It makes no transcript, and one transcript may have several public names. Withdrawals and
corrections follow the file to the transcript that it was made from, even if another is called
winter. No export replaces a file, so to give an address to a recut, take the old file out of
public/ first.

## How a withdrawal works

Every cue carries the place in an interview where it was said. A job checks its cues against the
closed passages and registers, under a shared lock called the *gate*. It then works with the gate
released, and takes it again to repeat the check and rename its draft into place. A withdrawal takes
five steps:

1. It adds the passage to the closed list, on disk. Nothing ever takes it off.
2. It takes the gate alone for a moment, and stops the registered jobs that use the passage.
3. It searches every transcript, while other jobs go on, and *pulls* the affected files, by moving
   them to private/withdrawals/N/pulled/.
4. It checks that every export that's still public can be traced to its transcript.
5. It saves private/withdrawals/N/receipt.txt.

If it's interrupted after step 1, the passage stays closed, but its files may be public until you
run `resume`. A passage with no words is refused as a likely mistake, but never one that any
transcript has. If there's no telling, as when its interview can't be read, it's closed unchecked.

### If an export can't be traced

`export` records what each file was made from. If that transcript is later damaged, lost, or made
again with other cues and without the passage, the file can't be traced. It stays public, since it
may be innocent. A withdrawal does all else, names the file and exits with 1, and so does `trace`.
Put the record back in private/transcripts/, or take the file out of public/, and run `resume`.
The same can happen if the file's own record in private/exports/ is damaged, or if the file has been
edited and an interrupted export left it unclear which transcript got its name.

Files that people put in public/ hold up nothing, and nor does a hand edit to an export whose
transcript is sound. The receipt lists both as not checked.

### If a file comes back

To pull a file that has come back, withdraw the passage again. The receipt never changes, so a
repeat that pulls anything saves an addendum. Every repeat prints the receipt and all its addenda:

    Addendum 1 to withdrawal 1
    Finished: 2027-01-09T09:30:00.221594Z

    Pulled from the public folder:
      reel.vtt at 00:00:10.000-00:00:20.000

A repeat that pulls nothing names, on standard error, each public file that it didn't check.

A pulled file may come back changed, say with other line ends. One that isn't exactly an export is
pulled if the transcript that was last exported under its name has the passage, even after that
export was pulled or taken out. Otherwise it's someone's own: it holds up nothing, and corrections
ignore it. After the name's next export, a changed file goes with the new transcript.

## How a correction works

Each cue in the file replaces the words of the one with exactly its times, and cues that share their
times all have to be given, in order. Times never change, and nor does a withdrawn cue. A cue in a
wording that it had earlier is skipped and named, unless you give `--revert`. A correction takes
four steps:

1. It saves the new words in private/corrections/. From then on a new job starts with them, and a
   running job whose draft has the old ones exits with 1.
2. It takes the gate alone for a moment, so that no job is left handing in the old words.
3. It updates the interview and its excerpts.
4. It replaces each public export that has the old words, by one rename. It leaves alone, and lists,
   any that was edited by hand, can't be traced or has a closed passage.

If it's interrupted, or names something that it couldn't update, run the same command again.
Withdrawals work meanwhile, and trace an export in any wording.

Words that came into an archive twice would escape a withdrawal. So `add` refuses a file if more
than half its cues have the times and words, present or earlier, of cues in one other interview.
`correct` refuses one, even with `--revert`, if more than half its cues would change to such words.
If that stops a true fix, give it within the whole transcript. Both name any transcript that they
can't read to compare, and go on.

## Limits

### Looking after an archive

- Keep the archive on one local file system, and don't make public/ a link to somewhere else.
- Serve only public/, and leave private/ to the program. Receipts and `status` show working names,
  so keep them out of public/.
- Don't take a file out while its export is running. Don't edit one or take it out during a
  correction either, since a change just before the rename would be undone.
- A name, a span or a saved record that isn't valid is refused as it's read, but damage that leaves
  a valid record isn't noticed. Nor is a record that's deleted from private/exports/ or
  private/corrections/, or a file that's taken from pulled/ before it's been listed.

### Withdrawn words can stay public

- If a second transcript would make the very same file, its export succeeds, and the file stays the
  first one's, or either's if they race. A withdrawal from the other leaves it, and doesn't list it.
- An export that's renamed by hand is only listed as not checked, unless it gets the name of a
  transcript that has the passage. Use `--as` instead.
- An edited export that's put back after its name went to another transcript is only listed as not
  checked. A withdrawal from that other transcript pulls it, and lists it with that one's times.
- A file whose records were deleted from private/exports/ goes by its name, so one that was made
  with `--as` is only listed as not checked.
- An export that can't be opened is taken for the latest of its name. So an earlier one that has
  come back, after the name went to another transcript, is only listed as not checked.
- One read error can make `trace` succeed and leave out a file that was made with `--as`.
- If a passage was closed unchecked and no transcript turns out to have it, `resume` refuses it
  once, and then succeeds without it until one that has it is put back. Meanwhile an untraced export
  may be public with its words.

### Withdrawn words can be published again

- Nothing notices an old copy of all of private/. After you restore one, repeat every later
  withdrawal.
- Words that a correction types into another cue count as said there, until that's withdrawn too.
- A file that shares half its cues or fewer with an interview is another interview, and a passage
  has to be withdrawn from each. That can happen if a part is added first, and then the whole.
- A file is also another interview if its original can't be read, which `add` says, or has been
  deleted, which it doesn't.
- `correct` compares a file with interviews only, and not with excerpts. So if one is lost, cut
  short or unreadable, its whole file can go into another. Otherwise, up to half of a file can.

### A withdrawal can get other things wrong

- A changed file is pulled by its name alone. So a notice that you put in a pulled file's place is
  pulled too, by a repeat or by a withdrawal of any other part of that transcript.
- If a recut takes an affected file's name while the withdrawal is running, the recut may be pulled
  and listed, though it's innocent.
- If a corrected interview is lost, and added again from its corrected file, it counts as having
  other cues. Its export then holds up everyone's receipts, and corrections leave it alone.
- A job whose source is made again during its review can be listed as stopped, and still publish its
  draft, which has no withdrawn words.

### Corrections can miss a file, or reach the wrong one

- A cue can't be blanked. One that's given with no words is ignored without a message.
- If a correction fails to replace an export, and the line is then edited by hand, running it again
  succeeds and doesn't list that file, though it has the old words.
- When public/ can't be written, a correction's message blames private/corrections/draft.
- A correction neither updates nor lists a pulled file that's edited and put back, or an export
  that's renamed by hand. One that's given its transcript's name is updated, if in its first
  wording.
- After one read error, a correction can skip an export without listing it.
- An old copy of private/corrections/NAME.json undoes later corrections, without a warning. New
  exports get the earlier words at once, and the rest gets them at the next correction.
- If a lost interview is added again from its first file, its corrections are forgotten without a
  warning, though its excerpts keep them.
- Don't give a lost interview's name to another recording. Corrections and withdrawals go by the
  name and times, so the new recording's would reach the lost one's excerpts and public files too.

### Text exports can lose words

- A text export drops whatever looks like a tag, even `<laughs>`, and puts no space in its place. So
  `a<b and c>d` becomes "ad", and `<v Cy>Hello</v><v Di>Hi</v>` becomes "Cy: HelloDi: Hi".

### Earlier versions of the program

- A version from before `--as` goes by files' names, and would pull the wrong ones, so don't run it
  on an archive that has used `--as`. One from before `correct` can't read all of a corrected
  archive.
- An export from before there were records is only known if it's WebVTT and still has its "Exported
  by narrator" note. If any other's transcript is lost or made again, it's only listed as not
  checked, though it may have the passage. To give it a record, run the same `export` again.
- If an earlier version freed a name without noting its last export, that's told by the times of the
  records in private/exports/. If the archive was copied without those, all the name's exports
  count.
- If a repeat was interrupted under a version that didn't mark its runs, `resume` passes over it.
  Withdraw the passage again.

## What's proved, and what's only tested

The proofs are about what one command does, given what its reads returned. They don't say what
another process does meanwhile, or what a disk keeps. So the main promise, that nothing withdrawn is
public after the receipt, is proved in parts, and what joins them is only tested. The rules' numbers
are those in NOTES.md.

### Proved for every input

- **Excerpts (rules 1 and 2).** An excerpt has every cue that's inside any of its pieces, and no
  other, each with its words and origin, before any corrections are applied. Each piece keeps its
  cues' order and lengths, and starts no earlier than the cues before it end.
- **Tracing (1 and 2).** A passage is found in a transcript exactly when one of its cues overlaps
  it. The positions that are found cover every such cue, and start and end at such cues' edges.
- **Jobs (1, 2 and 9).** A job registers, and later moves its draft into place, only if it has no
  closed passage. It holds the gate from each of those checks until it has acted, and they refuse
  nothing else. The draft is made from the cues that were checked, and an export's name has no part
  in its contents.
- **Jobs and corrections (7).** A job starts with the corrections that it reads then. It moves its
  draft into place only if that has all those that it reads in the gate.
- **Mistakes (11).** `withdraw` only refuses a passage as a likely mistake after a search of the
  transcripts has found it in none that could be read. That it then gives a receipt is only tested.
- **Closing (3).** A withdrawal stops and pulls nothing until its passage is in the closed list.
  The list that it saves has every withdrawal that it read there.
- **Unfinished runs (3).** A withdrawal tries to leave a mark before it waits for its turn. In its
  turn it only clears marks that it read before its search, and only once there's a receipt. One
  whose folder was found to have a mark counts as unfinished.
- **Stopping (1 and 4).** A withdrawal then takes the gate alone. It stops each running job that it
  finds whose pieces have the passage, and no other. That goes by the job's sources as they are now,
  and not by its draft.
- **Pulling (1, 2 and 10).** It then moves each public file whose transcript it finds to have the
  passage, each that it finds changed under a name whose last export it finds to be of such a
  transcript, and no other. It tries every one, even if another move, or the stopping of jobs, has
  failed. A file's transcript is the one that its record names, or else the one of its own name.
  Finding a name's last export, and telling that a file is changed, are only tested.
- **Exports' records (6).** Before a job publishes a file, it has saved and synced a record of which
  transcript that's from, with a fingerprint of the cues.
- **The receipt (1, 4 and 6).** There's no receipt or addendum until:
  - those stops and moves have succeeded and been synced;
  - every job and transcript that it found has been read, except a transcript whose export this
    withdrawal has named as untraced;
  - each public file for which it found a record has a transcript with that record's fingerprint,
    and without the passage.
- **What's listed (4).** A receipt or an addendum is made from just those files in the withdrawal's
  pulled/ folder that aren't yet counted as listed. If there are any, a withdrawal that succeeds has
  saved one, and if there are none, it makes no addendum. A receipt's jobs are those in its stopped/
  folder.
- **Rewording (7 and 8).** Applying corrections to a transcript changes nothing but words. Its cues
  keep their order, times, origins and first wordings, so it has just the passages that it had.
- **Accepting a correction (8).** The new words are saved, in the gate, only if the cues that it
  counts as changed have no closed passage. It writes nothing else before that, and first has those
  cues compared with the other interviews. The comparison itself is only tested.
- **Updating the files (7).** Once a correction starts on the files, that step succeeds only if it
  has updated each transcript that it found, looked at each public file, and listed those that it
  left alone. That a correction always gets to this step, and first waits for the jobs in the gate,
  is only tested.
- **Replacing an export (6 and 8).** What replaces a file is the export of the cues that it was
  traced to, with corrections applied. That happens in the gate, and only if those cues have no
  closed passage, their record has been saved, and the file has just been read and found as
  expected.

The compiler also checks that no other code registers or stops a job, moves a draft into place,
saves corrections, clears a run's mark, takes the gate alone or issues a receipt or an addendum, and
that only a correction can move one file over another (rule 5).

### Only tested

- **Locks and disks.** The locks keep processes apart, and the moves and saves survive failures.
  Simulations try kills, power cuts, failing disks and races at each file operation, and scripts use
  real processes.
- **Records.** A public file's record is found, even after edits, backups and later exports, and one
  that can't be read is dealt with. Once it's put back, all goes as if it had never been damaged. A
  fingerprint tells different cues apart, and no correction changes it. The proofs about pulling,
  records and the receipt rely on these.
- **Jobs.** They don't wait for each other or overwrite each other's work (rule 5). A running job is
  told from a dead one, and one that's refused at the gate puts itself on the receipt.
- **Success.** A job, a withdrawal or a correction that ought to succeed does.
- **Resuming.** `resume` finishes the right withdrawals, and `status` lists them as not finished,
  after kills at each file operation, overlapping runs and refusals. `trace` agrees with `withdraw`.
- **Damage.** A withdrawal finds and stops what it can when a transcript or a job is damaged or out
  of reach, and its advice after a failure works. It names the untraced files, even exports from
  before there were records, and finishes once a transcript is put back or its file is taken out.
- **Changed files.** The right withdrawal pulls a changed file, and a repeat names it otherwise,
  whichever version of the program freed its name.
- **Public names.** A file gets the name that was asked for, and is traced to the export that got
  that name, through races, kills, hand edits and later uses of the name.
- **Receipts.** The files that count as listed are just those on the receipt and its addenda,
  through repeats, kills and power cuts, and in archives from before there were addenda. A receipt
  lists each public file that isn't exactly an export.
- **Reports.** Receipts, `trace` and `show` have the right wording and the exact positions, and cues
  get the exact times in an excerpt.
- **Corrections.** One gives each cue the right words, skips the right cues, tells a hand edit,
  replaces the right files and prints the right lists. It survives failures and races with jobs,
  withdrawals and other corrections, and visitors see only whole files. An export in an earlier
  wording is still traced.
- **Reading and writing.** WebVTT, text and times are read and written rightly, and a new
  interview's cues get their origins. The same words, or most of them, are refused a second time.
- **The archive's files.** The right file is read under the right name, which the claims take from
  the code. An old copy of the closed list is refused, and `init` closes private/.

Random histories compare the reports and each public file with a simple model. They have overlapping
cues, pauses, both formats, public names, corrections and waiting jobs of every kind. Others, of one
excerpt or one public name, compare which files are named as untraced and which changed ones are
pulled.

To run the proofs and the tests, use `stet prove --thorough` and `stet test --thorough --scripts`.
To read the code, start with the map of an archive in src/archive.stet, and then
src/withdrawing.stet.
