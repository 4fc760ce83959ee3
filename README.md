# narrator

Cuts, combines and publishes oral histories, and takes back what a narrator withdraws. Each command
is a Linux process of its own, and any number can share one archive. Build it with
`stet release -o out/narrator`, and put out/ on your PATH.

## Try it

    cat > ann.vtt <<END
    WEBVTT

    00:00.000 --> 00:10.000
    <v Ann>We sailed at dawn.

    00:10.000 --> 00:20.000
    <v Ann>My brother hid the money.

    00:20.000 --> 00:30.000
    <v Ann>The harbor froze that year.
    END

    narrator history init
    narrator history add ann ann.vtt
    narrator history cut middle ann@0:10-0:30
    narrator history combine reel middle@0:10-0:20 middle@0:00-0:10
    narrator history cut winter middle@0:10-0:20
    narrator history export reel
    narrator history export winter --format txt
    narrator history withdraw ann@0:12-0:15

history/public/ now has only winter.txt, and the last command prints a receipt like this:

    Receipt for withdrawal 1
    Passage:  ann@00:00:12.000-00:00:15.000
    Closed:   2027-01-09T09:00:00.211881Z
    Finished: 2027-01-09T09:00:00.221594Z

    Pulled from the public folder:
      reel.vtt at 00:00:10.000-00:00:20.000

    Jobs stopped: none

    Kept private from now on:
      ann at 00:00:10.000-00:00:20.000
      middle at 00:00:00.000-00:00:10.000 (made from ann@00:00:10.000-00:00:30.000)
      reel at 00:00:10.000-00:00:20.000 (made from middle@00:00:10.000-00:00:20.000 middle@00:00:00.000-00:00:10.000)

To fix a word, give `correct` the whole transcript, or just the cues that change:

    cat > fix.vtt <<END
    WEBVTT

    00:20.000 --> 00:30.000
    <v Ann>The harbour froze that year.
    END

    narrator history correct ann fix.vtt

That prints:

    Cues corrected:
      ann@00:00:20.000-00:00:30.000

    Excerpts updated:
      middle
      reel
      winter

    Public files updated:
      winter.txt

    Public files left alone: none

## Commands

Each follows `narrator ARCHIVE`. A time is MM:SS or HH:MM:SS, with up to three decimal places.

| Command | What it does |
|-|-|
| `init` | Makes the archive, with its public/ and private/ folders |
| `add NAME FILE` | Adds an interview from a WebVTT file |
| `correct INTERVIEW FILE` | Changes its cues' words wherever they're quoted. `--revert` allows an earlier wording |
| `cut NAME SOURCE@FROM-TO` | Makes a private excerpt of an interview or of another excerpt |
| `combine NAME PIECE...` | Joins pieces, each `SOURCE` or `SOURCE@FROM-TO` |
| `export NAME` | Publishes public/NAME.vtt, or NAME.txt with `--format txt`. `--as PUBLIC` gives the file another name |
| `trace INTERVIEW@FROM-TO` | Shows where a passage is, and changes nothing |
| `withdraw INTERVIEW@FROM-TO` | Closes it, stops its jobs, pulls its files and prints the receipt and any addenda |
| `resume` | Finishes any withdrawals that were interrupted or held up |
| `status` | Lists the transcripts, running jobs and withdrawals |
| `show NAME` | Prints a transcript, with where each cue was said |

`cut`, `combine` and `export` are *jobs*. With `--review`, a job shows its draft and waits for a
yes. The exit code is 3 if a withdrawal refused or stopped the job or correction, 2 for a wrong
command line, and 1 for any other failure.

## Public names

`export smith-take2 --as winter` publishes public/winter.vtt, with just what smith-take2.vtt would
have had. It makes no transcript, and one transcript may have several public names. Withdrawals and
corrections follow the file by its record, even if another transcript is called winter. No export
replaces a file, so to give an address to a recut, take the old file out of public/ first.

- If a second transcript would make the very same file, its export succeeds, and the file stays the
  first one's. If the two run at once, it may be either's.
- A hand-edited file counts as the latest export under its name. So if you take one out, give its
  name to another transcript and then put it back, a receipt only lists it as not checked. Don't
  take a file out while its export is still running, either.
- **Once you've used `--as`, don't run an older version of the program on the archive.** It goes by
  files' names, so it would pull the wrong ones.
- Receipts and `status` show working names, so keep them out of public/.

## How a withdrawal works

Every cue carries the place in an interview where it was said. A job checks its cues against the
closed passages and registers, under a shared lock called the gate. It then works with the gate
released, and takes it again to repeat the check and rename its draft into place. A withdrawal:

1. Adds the passage to the closed list, on disk. Nothing ever takes it off.
2. Takes the gate alone for a moment, and stops the registered jobs that use the passage.
3. Searches every transcript, while other jobs go on, and moves the affected files to
   private/withdrawals/N/pulled/.
4. Checks that every export that's still public can be traced to its transcript.
5. Saves private/withdrawals/N/receipt.txt.

If it's interrupted after step 1, the passage stays closed, but its files may be public until you
run `resume`. That goes for a repeat too, unless an older version of the program ran it. Keep the
archive on one local file system, and don't make public/ a link to somewhere else. Serve only
public/, and leave private/ to the program.

A passage with no words is refused as a likely mistake, but never one that any transcript has. So
it can still be withdrawn if its interview was lost, and added again from a file that's cut short.

### Exports that can't be traced

`export` records what each file was made from. If that transcript is later damaged, lost, or made
again with other cues and without the passage, the file can't be traced. It stays public, since it
may be innocent. A withdrawal does all else, names the file and exits with 1, and so does `trace`.
Put the record back in private/transcripts/, or take the file out of public/, and run `resume`.
The same can happen if the file's own record in private/exports/ is damaged, or if the file has been
edited and an interrupted export left it unclear which transcript got its name.

Files that people put in public/ hold up nothing, and nor does a hand edit to an export whose
transcript is sound. The receipt lists both as not checked.

**Older exports have no record.** A WebVTT one is still known by its "Exported by narrator" note.
But nothing shows that an older text file was exported, or a WebVTT one that has lost its note. If
its transcript is lost or made again, the receipt is issued and lists it as not checked, though it
may have the passage. To give an older export a record, run the same `export` again.

### Repeats

To pull a file that has come back, withdraw the passage again. The receipt never changes, so a
repeat that pulls anything saves an addendum. Every repeat prints the receipt and all its addenda:

    Addendum 1 to withdrawal 1
    Finished: 2027-01-09T09:30:00.221594Z

    Pulled from the public folder:
      reel.vtt at 00:00:10.000-00:00:20.000

A repeat that pulls nothing names, on standard error, each public file that it didn't check.

A file may come back changed, say with other line ends. One that isn't exactly an export is pulled
if the transcript that was last exported under its name has the passage, even after that export was
pulled or taken out. Otherwise it's someone's own: it holds up nothing, and corrections ignore it.
That goes by the name alone, so:

- **A notice under that name is pulled too,** by a repeat or by a withdrawal of any other part of
  that transcript.
- **The name's next export ends this.** From then on, a changed file goes with the new transcript.
- If an older version of the program freed the name, its last export is told by the times of the
  records in private/exports/. If the archive was copied without those, all the name's exports
  count.

## How a correction works

Each cue in the file replaces the words of the one with exactly its times, and cues that share their
times all have to be given, in order. Times never change, and nor does a withdrawn cue. A cue in a
wording that it had earlier is skipped and named, unless you give `--revert`. A correction:

1. Saves the new words in private/corrections/. From then on a new job starts with them, and a
   running job whose draft has the old ones exits with 1.
2. Takes the gate alone for a moment, so that no job is left handing in the old words.
3. Updates the interview and its excerpts.
4. Replaces each public export that has the old words, by one rename. It leaves alone, and lists,
   any that was edited by hand, can't be traced or has a closed passage.

If it's interrupted, or names something that it couldn't update, run the same command again.
Withdrawals work meanwhile, and trace an export in any wording.

### Limits

- `add` refuses a file if more than half its cues have the times and words, present or earlier, of
  cues in one other interview. **A transcript that differs more is another interview**, and a
  passage has to be withdrawn from each. So is one whose original couldn't be read, which `add` then
  says.
- `correct` refuses a file, even with `--revert`, if more than half its cues would change to words,
  present or earlier, that cues with the same times have in one other interview. **Half or fewer go
  through**, so a true fix that's refused can be given within the whole transcript. It can't compare
  with an interview that's lost or cut short, or with one that can't be read, which it then says.
- **`correct` compares a file with interviews only,** and not with excerpts. So the whole file of
  an interview that's lost or cut short can go into another, even with words that were withdrawn.
- **A passage that was closed unchecked, and that no transcript turns out to have, gets no
  receipt.** `resume` refuses it once, and later succeeds without it, until a transcript that has it
  is put back. Meanwhile an untraced export may be public with its words.
- **Words typed into a cue count as said there.** If a correction copies withdrawn words into
  another cue, they can be published, until that cue is withdrawn too.
- **Don't give a lost interview's name to another recording.** Corrections and withdrawals go by
  the name and times, so the new recording's would reach the lost one's excerpts too.
- Don't edit or take out a public file during a correction. It looks at the file just before the
  rename, but a change in that last moment would be undone.
- Once an archive has been corrected, older versions of the program can't read all of it.

## What's proved, and what's tested

The proofs are about what one command does, given what its reads returned. They don't say what
another process does meanwhile, or what a disk keeps. The rules' numbers are those in NOTES.md.

Proved, for every input:
- **Excerpts (rules 1 and 3).** An excerpt has every cue that's inside any of its pieces, and no
  other, each with its words and origin, before any corrections are applied. Each piece keeps its
  cues' order and lengths, and starts no earlier than the cues before it end.
- **Tracing (1 and 3).** A passage is found in a transcript exactly when one of its cues overlaps
  it. The positions that are found cover every such cue, and start and end at such cues' edges.
- **Jobs (2, 3 and 10).** A job registers, and later moves its draft into place, only if it has no
  closed passage. It holds the gate from each of those checks until it has acted, and they refuse
  nothing else. The draft is made from the cues that were checked, and an export's name has no part
  in its contents.
- **Jobs and corrections (8).** A job starts with the corrections that it reads then. It moves its
  draft into place only if that has all those that it reads in the gate.
- **Mistakes (14).** `withdraw` only refuses a passage as a likely mistake after a search of the
  transcripts has found it in none that could be read. That it then gives a receipt is only tested.
- **Closing (4).** A withdrawal stops and pulls nothing until its passage is in the closed list.
  The list that it saves has every withdrawal that it read there.
- **Unfinished runs (13).** A withdrawal tries to leave a mark before it waits for its turn. In its
  turn it only clears marks that it read before its search, and only once there's a receipt. One
  whose folder was found to have a mark counts as unfinished.
- **Stopping (2 and 5).** A withdrawal then takes the gate alone. It stops each running job that it
  finds whose pieces have the passage, and no other. That goes by the job's sources as they are now,
  and not by its draft.
- **Pulling (1, 3 and 12).** It then moves each public file whose transcript it finds to have the
  passage, each that it finds changed under a name whose last export it finds to be of such a
  transcript, and no other. It tries every one, even if another move, or the stopping of jobs, has
  failed. A file's transcript is the one that its record names, or else the one of its own name.
  Finding a name's last export, and telling that a file is changed, are only tested.
- **Exports' records (7).** Before a job publishes a file, it has saved and synced a record of which
  transcript that's from, with a fingerprint of the cues.
- **The receipt (1, 5 and 7).** There's no receipt or addendum until:
  - those stops and moves have succeeded and been synced;
  - every job and transcript that it found has been read, except a transcript whose export this
    withdrawal has named as untraced;
  - each public file for which it found a record has a transcript with that record's fingerprint,
    and without the passage.
- **What's listed (5).** A receipt or an addendum is made from just those files in the withdrawal's
  pulled/ folder that aren't yet counted as listed. If there are any, a withdrawal that succeeds has
  saved one, and if there are none, it makes no addendum. A receipt's jobs are those in its stopped/
  folder.
- **Rewording (8 and 9).** Applying corrections to a transcript changes nothing but words. Its cues
  keep their order, times, origins and first wordings, so it has just the passages that it had.
- **Accepting a correction (9).** The new words are saved, in the gate, only if the cues that it
  counts as changed have no closed passage. It writes nothing else before that, and first has those
  cues compared with the other interviews. The comparison itself is only tested.
- **Updating the files (8).** Once a correction starts on the files, that step succeeds only if it
  has updated each transcript that it found, looked at each public file, and listed those that it
  left alone. That a correction always gets to this step, and first waits for the jobs in the gate,
  is only tested.
- **Replacing an export (7 and 9).** What replaces a file is the export of the cues that it was
  traced to, with corrections applied. That happens in the gate, and only if those cues have no
  closed passage, their record has been saved, and the file has just been read and found as
  expected.

The compiler also checks that no other code registers or stops a job, moves a draft into place,
saves corrections, clears a run's mark, takes the gate alone or issues a receipt or an addendum, and
that only a correction can move one file over another (rule 11).

Only tested:
- That the locks keep processes apart, and that the moves and saves survive failures. These are
  what join the proved parts into "nothing is public after the receipt". Simulations try kills,
  power cuts, failing disks and races at each file operation, and scripts use real processes.
- Finding a public file's record, even after edits, backups and later exports, and what's done if it
  can't be read. Also that a fingerprint tells different cues apart, and that no correction changes
  it. The proofs about pulling, records and the receipt rely on these.
- That jobs don't wait for each other or overwrite each other's work (rule 6), and that a job, a
  withdrawal or a correction that ought to succeed does.
- Which withdrawals `resume` finishes, and `status` lists as not finished, after kills at each file
  operation, overlapping runs and refusals. That `trace` agrees with `withdraw`.
- That once a damaged record is put back, all goes as in an archive where it never was damaged.
- Which withdrawal pulls a changed file, in new and older archives, and that a repeat names it
  otherwise. Random histories of one public name compare these with a simple model.
- Telling a running job from a dead one, and a job's putting itself on a receipt at the gate.
- That a withdrawal finds and stops what it can when a transcript or a job is damaged or out of
  reach, and that its advice after a failure works.
- Knowing older exports, naming the untraced files, and finishing once a transcript is put back or
  its file is taken out. Random histories of one excerpt compare which files are named with a simple
  model.
- That a file gets the name that was asked for, and that it's traced to the export that got that
  name, through races, kills, hand edits and later uses of the name. The random histories have
  public names too.
- That the files counted as listed are just those on the receipt and its addenda, through repeats,
  kills and power cuts, and in older archives.
- That a receipt lists each public file that isn't exactly an export, that an old copy of the closed
  list is refused, and that `init` closes private/.
- The wording of receipts, `trace` and `show`, the exact positions, and the exact times that cues
  get in an excerpt. Random histories compare these, and each public file, with a simple model.
  They have overlapping cues, pauses, both formats, and waiting jobs of every kind.
- Which words a correction gives each cue, which cues it skips, which public files it replaces, how
  it tells a hand edit, and the lists that it prints. Tracing an export in an older wording.
- That corrections survive failures and races with jobs, withdrawals and each other, and that
  visitors see only whole files. The random histories have corrections too.
- Reading and writing WebVTT, text and times, giving a new interview's cues their origins, and
  refusing the same words, or most of them, a second time.
- The names of the archive's files, and reading the right one. The claims use the same names as the
  code.

Checked at run time: a name, a span or a saved record that isn't valid is refused as it's read.
Other damage that leaves a valid record isn't noticed. Nor is an old copy of all of private/, so
after you restore one, repeat every later withdrawal. Nor is a record that's deleted from
private/exports/ or private/corrections/, or a file that's taken from pulled/ before it's been
listed. A file that has lost its records goes by its name.
