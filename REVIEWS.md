# Reviews

## 2027-01-09, at a6fd2b9

I ran the built program on odd command lines and WebVTT, on links, pipes, folders and odd names in
public/, on damaged, lost and restored records, and on the gaps that README.md and NOTES.md name.
1,110 random archives each had six rounds of exports racing for five names, a correction and a
withdrawal, with a quarter of the processes sent a signal. None left withdrawn or old words public,
lost a file or gave a wrong list of pulled files. A hundred-hour interview and an archive of 600
interviews took about a second or less for each command, or 3 s to combine 100 pieces of the long
one. I didn't try power cuts, or several accounts.

Each case below starts with `init` and `add ann ann.vtt`, from README.md, in an archive called `a`.

### Bugs, worst first

**1. `resume` passes over an interrupted repeat, and the withdrawn words stay public with no
warning.**

    narrator a cut middle ann@0:10-0:30
    narrator a export middle
    narrator a withdraw ann@0:12-0:15
    cp a/private/withdrawals/1/pulled/middle.vtt a/public/  # The file comes back.
    flock -s a/private/locks/gate sleep 2 & sleep 0.2       # As a job in the gate would.
    timeout -s INT 1 narrator a withdraw ann@0:12-0:15      # Ctrl-C.
    wait; narrator a status; narrator a resume

- Right: `resume` pulls middle.vtt and prints an addendum, and until then `status` lists the
  withdrawal as not finished. README.md says that `resume` "finishes any withdrawals that were
  interrupted or held up", and that an interrupted one's files may be public "until you run
  `resume`". It makes no exception for a repeat, and nor does rule 4. A first withdrawal that's
  interrupted in the same way is finished.
- Seen: the interrupted run prints nothing, `status` says "finished", and `resume` prints nothing
  and exits 0. public/middle.vtt still has "My brother hid the money."

**2. Putting back a damaged export record doesn't free a hand-edited file, once a withdrawal has
named it.**

    narrator a cut middle ann@0:10-0:30
    narrator a export middle
    echo 'NOTE edited' >> a/public/middle.vtt
    cp -a a/private/exports backup
    echo damaged > a/private/exports/middle.vtt.json
    narrator a withdraw ann@0:12-0:15  # Exits 1: "Put the record back, or take the file out"
    cp -a backup/. a/private/exports/
    narrator a resume

- Right: `resume` pulls middle.vtt and prints a receipt that lists it. The message says so, and so
  does NOTES.md: "Once the record is put back, or the file is taken out of public/, `resume`
  finishes." That's what happens if the record is put back before the withdrawal is first run.
- Seen: `resume` exits 1, and so does a repeat. The withdrawn words stay public. It now says that
  private/exports/c679fb….json "must be JSON, but is empty. Put the record back". That file wasn't
  there before the withdrawal, so no backup has it. Taking middle.vtt out does work.
- It's the same for an innocent file, such as an edited export of another interview. That then holds
  up this withdrawal and later ones, though its transcript and its records are all as they were.

**3. Minor: an `add` that has succeeded can't always be repeated,** though NOTES.md says that it
can. After README.md's `correct ann fix.vtt`, `add ann ann.vtt` exits 1 with "ann already exists,
with other contents". A test expects that, so it may be the sentence that's wrong.

### Gaps that could hurt, for the owner to decide

README.md or NOTES.md names or allows each of these. I saw them all.

A receipt is issued while the withdrawn words are public:
- **Two transcripts make the very same file** (the open question). If x and y have the same words
  from different places, `export x --as w` and `export y --as w` both succeed. A withdrawal of y's
  place leaves w.vtt, and its receipt doesn't mention the file at all.
- **A pulled file is edited and put back,** say with the withdrawn cue blanked. When another of its
  cues is withdrawn, a plain export is pulled, but one made with `--as` stays and is only listed as
  not checked. A correction neither updates nor lists either.
- **An export is renamed by hand,** as in `mv take2.vtt winter.vtt`, which was the only way to get
  a public name before `--as`. It's only listed as not checked, and a correction doesn't list it.
- **An edited export is put back after its name went to another transcript.** It's only listed as
  not checked. A withdrawal from the other transcript then pulls it, and lists it with that one's
  times.
- **Records are deleted from private/exports/.** A file made with `--as` is then only listed as not
  checked. So is an older text export whose transcript is lost.

Withdrawn words can be published again, with no warning:
- after an old copy of all of private/ is restored;
- if a correction types them into another cue;
- if part of an interview is added first, and then the whole of it under another name, where the
  part is half of it or less;
- if an interview's record is deleted and its file is added under another name. `add` says nothing,
  though README.md has it speak up when the original "couldn't be read".

A lost interview is added again under its name:
- **From a file that's cut short:** a passage that only its excerpts now have can't be withdrawn.
  `withdraw` exits 1 with "there are no words in" it, while middle.vtt is public with those words
  and middle can still be exported.
- **From its first file:** its corrections are forgotten without a word, so `export ann` publishes
  the old wording, while its excerpts keep the new one.
- **From another recording:** that one's corrections are written into the lost one's public files.

Others:
- **The version from before `--as`,** given `withdraw ann@…`, pulls Bob's file if it was exported
  `--as ann`. It leaves Ann's winter.vtt public, though it does name it and exit 1.
- **A correction can't blank a cue.** A cue that's given with no words is ignored, with exit 0 and
  no message, and its words stay public.
- **A text export can lose words or run them together.** `a<b and c>d` becomes "ad", and
  `<v Cy>Hello</v><v Di>Hi</v>` becomes "Cy: HelloDi: Hi".

## 2027-01-09, at 60ad8fd, a second look

The code is as it was for the review above, so its bugs and gaps stand. I tried what it didn't:
- 3,435 runs of `add`, `cut`, `export`, `correct`, `trace` and `withdraw`, each with one system call
  failed or killed by strace. Each that failed was finished by running it again. A few exited 0 with
  a file left out, which is among the gaps below.
- 4,000 random histories with hand edits, files that come back, lost transcripts and failed
  corrections. Most began under one of three older builds, and were upgraded part way. They found
  bug 5 and the first gap below.
- 892 archives in which several withdrawals and corrections raced with each other and with the other
  commands. None left withdrawn or old words public, or pulled an innocent file.
- Reviews at a terminal, closed and full outputs, odd archive paths, 200-letter names, 200 waiting
  jobs and 100 withdrawals. The slowest command was a correction of 2,000 exports that each quote
  two wholly corrected ten-hour interviews: 18 s, or 30 s if all were edited by hand.

I didn't try power cuts, or several accounts, though with a umask of 002 every file that I looked at
was writable by the group. Each case starts as above, and uses README.md's fix.vtt.

### Bugs, worst first

**4. Once a withdrawal has been refused, `resume` never finishes it, even after a repeat has been
accepted and held up.** The withdrawn words stay public.

    narrator a cut middle ann@0:10-0:30
    narrator a export middle
    cp -a a/private/transcripts backup; rm a/private/transcripts/*
    narrator a withdraw ann@0:12-0:15                       # Closed, and held up.
    head -4 ann.vtt > part.vtt; narrator a add ann part.vtt # A file that's cut short.
    narrator a resume                                       # Refuses it.
    cp backup/ann.json a/private/transcripts/
    narrator a withdraw ann@0:12-0:15                       # Accepted, and names middle.vtt.
    cp backup/middle.json a/private/transcripts/
    narrator a status; narrator a resume

- Right: `status` lists it as not finished, and `resume` pulls middle.vtt and prints the receipt.
  NOTES.md: "Once the record is put back, … `resume` finishes. That goes for a repeat too, which
  `status` lists as not finished until then." README.md also says to run `resume`.
- Seen: `status` says "refused as a likely mistake", and `resume` prints nothing and exits 0.
  middle.vtt still has "My brother hid the money." The repeat's message did say to withdraw it
  again, and that works.

**5. A correction that failed and is run again can succeed with the old words public and unlisted.**

    narrator a cut winter ann@0:20-0:30
    narrator a export winter --format txt
    chattr +i a/public                            # As root, so that no file can be replaced.
    narrator a correct ann fix.vtt                # Exits 1: "run the same command again"
    chattr -i a/public
    sed -i 's/Ann:/Mary:/' a/public/winter.txt    # A pseudonym.
    narrator a correct ann fix.vtt

- Right: it lists winter.txt as left alone, by rule 8. It does so if there was no failed run, or if
  the edit is on another line.
- Seen: it exits 0 with "Public files left alone: none", and so does a further run. winter.txt reads
  "Mary: The harbor froze that year."
- Also, the failure's message says that access is denied to private/corrections/draft, though it's
  public/ that needs mending.

**6. A running withdrawal pulls an innocent recut that has just taken the old file's name.**

    narrator a cut middle ann@0:10-0:30
    narrator a cut safe ann@0:20-0:30
    narrator a export middle --as winter
    strace -o /dev/null -e inject=renameat2:delay_enter=2s:when=1 \
      narrator a withdraw ann@0:12-0:15 &         # strace only slows it.
    sleep 1; rm a/public/winter.vtt; narrator a export safe --as winter; wait

- Right: the new winter.vtt stays public, by rule 3, since it has only "The harbor froze that year."
  This is README.md's way to give an address to a recut, and it warns against taking a file out only
  during its export or a correction.
- Seen: both commands exit 0, and public/ is empty. The receipt lists the recut as pulled, with the
  passage "at 00:00:00.000-00:00:10.000". It also happened without strace, with 100 other files to
  pull and a script that replaced winter.vtt once the first had gone.

**7. A lost interview that's added again from its corrected file counts as having "other cues",**
and its export then holds up other narrators' receipts.

    sed 's/Ann>/Bob>Bob: /' ann.vtt > bob.vtt; narrator a add bob bob.vtt
    sed s/harbor/harbour/ ann.vtt > latest.vtt; narrator a correct ann latest.vtt
    narrator a export ann
    rm a/private/transcripts/ann.json; narrator a add ann latest.vtt
    narrator a export ann                         # Exits 0, as the very same file.
    narrator a withdraw bob@0:02-0:03

- Right: Bob gets his receipt. NOTES.md has a file untraced only if its transcript is damaged, lost
  or "made again with other cues", and `show ann` prints just what it did before the loss. If ann
  was never corrected, adding it again does work.
- Seen: it exits 1, with "can't trace public/ann.vtt: ann has been made again with other cues". A
  later correction of ann leaves ann.vtt alone, in the old words.

**8. Minor: a job that a receipt lists as stopped goes on to publish.**

    narrator a cut x ann@0:00-0:10
    { sleep 2; echo y; } | narrator a export x --review &
    sleep 1; kill -STOP $!                        # Ctrl-Z.
    rm a/private/transcripts/x.json; narrator a cut x ann@0:10-0:20
    narrator a withdraw ann@0:12-0:15
    sleep 2; kill -CONT $!; wait $!

- Right: the job exits 3, or else it isn't on the receipt, by rule 5. README.md allows it to be
  stopped for its source's new cues, but not to be listed and go on.
- Seen, five times in five: the receipt has "export x.vtt" under "Jobs stopped", and then the job
  exits 0 and x.vtt is public. It has no withdrawn words.

### More gaps that could hurt, for the owner to decide

README.md or NOTES.md names or allows each of these. I saw them all.

- **A repeat says nothing of a file that has come back slightly changed,** if it was made with
  `--as`. Withdraw winter.vtt's passage, put the file back with CRLF line ends, and withdraw again,
  as README.md says to. It exits 0 and prints the first receipt, which has winter.vtt as pulled. The
  file stays public, with no warning. Only `trace` or another withdrawal lists it as not checked.
- **A correction under the wrong name publishes withdrawn words.** If bob's cues have ann's times,
  as with fixed-length cues, `correct bob ann.vtt` exits 0 and puts all her words in bob.vtt. `add`
  refuses that file.
- **An older copy of private/corrections/NAME.json undoes later corrections.** A new export then has
  the older words, with no warning, while `show` has the newer. The next correction of any cue puts
  the older words into the interview and its public files.
- **An export that can't be opened is taken for the latest of its name.** If an earlier export has
  come back under a name that went to another transcript, the receipt is issued while it has the
  passage, and only lists it as not checked. After one such error, a correction skips it unlisted.
  One read error can also make `trace` exit 0 and leave out an `--as` file that has the passage.
- **A file that's renamed by hand to its own transcript's name** gets a correction only if it's in
  the first wording. Otherwise it keeps its old words, and isn't listed.
