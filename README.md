# narrator

Cuts, combines and publishes oral histories, and takes back what a narrator withdraws. Each command
is a Linux process of its own, and any number can share one archive. Build it with
`stet release -o out/narrator`, and put out/ on your PATH.

## Try it

    cat > ann.vtt <<END
    WEBVTT

    00:00.000 --> 00:10.000
    <v Ann>We sailed at dawn.

    00:10.000 --> 00:20.000
    <v Ann>My brother hid the money.

    00:20.000 --> 00:30.000
    <v Ann>The harbor froze that year.
    END

    narrator history init
    narrator history add ann ann.vtt
    narrator history cut middle ann@0:10-0:30
    narrator history combine reel middle@0:10-0:20 middle@0:00-0:10
    narrator history cut winter middle@0:10-0:20
    narrator history export reel
    narrator history export winter --format txt
    narrator history withdraw ann@0:12-0:15

history/public/ now has only winter.txt, and the last command prints a receipt like this:

    Receipt for withdrawal 1
    Passage:  ann@00:00:12.000-00:00:15.000
    Closed:   2027-01-09T09:00:00.211881Z
    Finished: 2027-01-09T09:00:00.221594Z

    Pulled from the public folder:
      reel.vtt at 00:00:10.000-00:00:20.000

    Jobs stopped: none

    Kept private from now on:
      ann at 00:00:10.000-00:00:20.000
      middle at 00:00:00.000-00:00:10.000 (made from ann@00:00:10.000-00:00:30.000)
      reel at 00:00:10.000-00:00:20.000 (made from middle@00:00:10.000-00:00:20.000 middle@00:00:00.000-00:00:10.000)

## Commands

Each follows `narrator ARCHIVE`. A time is MM:SS or HH:MM:SS, with up to three decimal places.

| Command | What it does |
|-|-|
| `init` | Makes the archive, with its public/ and private/ folders |
| `add NAME FILE` | Adds an interview from a WebVTT file |
| `cut NAME SOURCE@FROM-TO` | Makes a private excerpt of an interview or of another excerpt |
| `combine NAME PIECE...` | Joins pieces, each `SOURCE` or `SOURCE@FROM-TO` |
| `export NAME` | Publishes public/NAME.vtt, or NAME.txt with `--format txt` |
| `trace INTERVIEW@FROM-TO` | Shows where a passage is, and changes nothing |
| `withdraw INTERVIEW@FROM-TO` | Closes it, stops its jobs, pulls its files and prints the receipt |
| `resume` | Finishes any withdrawals that were interrupted |
| `status` | Lists the transcripts, running jobs and withdrawals |
| `show NAME` | Prints a transcript, with where each cue was said |

`cut`, `combine` and `export` are *jobs*. With `--review`, a job shows its draft and waits for a yes.
The exit code is 3 if a withdrawal refused or stopped the job, 2 for a wrong command line, and 1 for
any other failure.

## How a withdrawal works

Every cue carries the place in an interview where it was said. A job checks its cues against the
closed passages and registers, under a shared lock called the gate. It then works with the gate
released, and takes it again to repeat the check and rename its draft into place. A withdrawal:

1. Adds the passage to the closed list, on disk. Nothing ever takes it off.
2. Takes the gate alone for a moment, and stops the registered jobs that use the passage.
3. Searches every transcript, while other jobs go on, and moves the affected files to
   private/withdrawals/N/pulled/.
4. Saves private/withdrawals/N/receipt.txt.

If it's interrupted after step 1, the passage stays closed, but its files may be public until you
run `resume`. Keep the archive on one local file system, serve only public/, and leave private/ to
the program.

## What's proved, and what's tested

Proved, for every input:
- Adding a piece to an excerpt takes exactly the cues inside it, and keeps their words with their
  origins. So it can neither hide a passage nor bring in one that it left out.
- Tracing finds a passage in a transcript exactly when one of its cues shares an instant with it,
  and the positions cover every such cue.
- A job registers, and later moves its draft into place, only if its cues have none of the passages
  in the closed list, as read after it took the gate. Cues that have none of them pass that check.
- Adding a passage to the closed list drops none of the others.
- A withdrawal's steps come in the order above. There's no receipt until every listed transcript
  has been read, and each that has the passage is in the search's result.

Only tested:
- That the locks keep processes apart, and that the moves and saves survive failures. These are
  what join the proved parts into "nothing is public after the receipt". Simulations try kills,
  power cuts, failing disks and races at each file operation, and scripts use real processes.
- Stopping jobs, moving the files, and what a receipt says. Random histories are compared with a
  simple model.
- Reading and writing files and times, and the times that cues get in an excerpt.
