// Looks for a passage in an archive's files, and changes nothing.
import io
import ./archive { Archive }
import ./formats
import ./identifying
import ./jobs
import ./last_exports
import ./ledger
import ./refusal { Refusal, message_of }
import ./registry { Job }
import ./timing { Span }
import ./tracing
import ./transcript { Name, Passage, Piece }

// A transcript that has the passage, and where.
pub data Appearance { name: Name, pieces: List<Piece>, positions: List<Span> }

// A public file that's pulled for such a transcript, and where the passage is in it.
pub data AffectedFile { file_name: Text, positions: List<Span> }

// A job, and where the passage would have been in its work.
pub data Draft { job: Job, positions: List<Span> }

// A transcript that couldn't be searched.
pub data Unreadable { name: Name, problem: Text }

pub data Survey { appearances: List<Appearance>, unreadable: List<Unreadable> }

pub fn search(archive: Archive, passage: Passage) -> Survey {
  // A transcript that was read is reported if it has the passage, and only then.
  claim if succeeds {
    every Archive.transcript(_, name) returned transcript {
      if tracing.has_passage(transcript.cues, passage) {
        any appearance in result.appearances { appearance.name == name }
      }
    }
  }

  claim if succeeds {
    every appearance in result.appearances {
      any Archive.transcript(_, name) returned transcript {
        name == appearance.name
          and tracing.has_passage(transcript.cues, passage)
          and appearance.positions == tracing.positions(transcript.cues, passage)
      }
    }
  }

  // None is passed over in silence.
  claim if succeeds {
    last Archive.transcript_names returned names and every name in names {
      Archive.transcript(name: name) returned _
        or any skipped in result.unreadable { skipped.name == name }
    }
  }

  var survey = Survey { appearances: [], unreadable: [] }
  for name in archive.transcript_names() {
    transcript = archive.transcript(name) catch e {
      survey.unreadable.push(Unreadable { name, problem: message_of(() => fail e) })
      continue
    }

    positions = tracing.positions(transcript.cues, passage)
    if not positions.is_empty() {
      survey.appearances.push(Appearance { name, pieces: transcript.pieces, positions })
    }
  }

  survey
}

pub fn draft_of(archive: Archive, job: Job, passage: Passage) -> Draft {
  claim if succeeds { result.job == job }

  cues = jobs.assemble(archive, job.pieces, (_, _) => {})
  Draft { job, positions: tracing.positions(cues, passage) }
}

pub fn drafts_of(archive: Archive, wanted: [Job], passage: Passage) -> List<Draft> {
  claim if succeeds { result.map(draft => draft.job) == wanted }

  var drafts = List<Draft>()
  for job in wanted { drafts.push(draft_of(archive, job, passage)) }

  drafts
}

// A job that has been stopped can be listed without its positions, if its sources have gone.
pub fn stopped_drafts(archive: Archive, stopped: [Job], passage: Passage) -> List<Draft> {
  claim if succeeds { result.map(draft => draft.job) == stopped }

  var drafts = List<Draft>()
  for job in stopped {
    drafts.push(draft_of(archive, job, passage) catch Refusal(_) { Draft { job, positions: [] } })
  }

  drafts
}

pub fn Survey.require_complete(self, excused: [Name] = []) {
  claim succeeds == every skipped in @unreadable { excused.has(skipped.name) }

  if @unreadable.first_where(skipped => not excused.has(skipped.name)) is some(skipped) {
    fail Refusal.not_traced(skipped.problem)
  }
}

// Returns the public files that belong to the transcripts that were found, and the changed files
// under names to which those were the last to be exported.
pub fn Survey.affected_files(self, archive: Archive) -> List<AffectedFile> {
  claim never uses files except [files.read, ledger.withdrawals]

  // Each public file is looked up, and is returned if its transcript was found.
  claim if succeeds {
    any io.list_names(folder) returned names {
      folder == archive.public_folder()
        and every name in names { is_included_if_owned(archive, name, @appearances, result) }
    }
  }

  // So is each changed file whose name last had the export of one.
  claim if succeeds {
    any last_exports.among(_, names, _) returned last_found {
      any io.list_names(folder) returned listed {
        folder == archive.public_folder() and names == listed
      }
        and every name in names {
          is_included_if_changed(name, last_found, @appearances, result)
        }
    }
  }

  // No other is returned, and each has the positions of the transcript that it's returned for.
  claim if succeeds {
    every file in result {
      any appearance in @appearances {
        file.positions == appearance.positions
          and goes_with(archive, file.file_name, appearance.name)
      }
    }
  }

  file_names = io.list_names(archive.public_folder())
  wanted = Set.of(@appearances.map(found => copy found.name))
  last_exported = last_exports.among(archive, file_names, wanted)
  var affected = List<AffectedFile>()
  for done, file_name in file_names {
    invariant every earlier in file_names[..done] {
      is_included_if_owned(archive, earlier, @appearances, affected)
    }

    invariant every earlier in file_names[..done] {
      is_included_if_changed(earlier, last_exported, @appearances, affected)
    }

    owner = identifying.transcript_of(archive, file_name, archive.public_file(file_name))
    if last_exported.get(file_name) is some(name)
        and @appearance_of(name) is some(appearance)
        and identifying.is_changed(archive, file_name) {
      affected.push(AffectedFile { file_name, positions: appearance.positions })
    } else if owner is some(name) and @appearance_of(name) is some(appearance) {
      affected.push(AffectedFile { file_name, positions: appearance.positions })
    }
  }

  affected
}

// Whether the file is among the affected, if it's changed and its name's last export was found.
spec fn is_included_if_changed(
  name: Text,
  last_found: Map<Text, Name>,
  found: [Appearance],
  affected: [AffectedFile],
) -> Bool {
  every appearance in found {
    if last_found.get(name) == appearance.name {
      identifying.is_changed(file_name: name) returned false
        or any file in affected { file.file_name == name }
    }
  }
}

// Whether the public file is this transcript's, or is changed and has its last export's name.
spec fn goes_with(archive: Archive, file_name: Text, transcript: Name) -> Bool {
  any identifying.transcript_of(_, asked, path) returned owner {
    asked == file_name and path == archive.public_file(asked) and owner == transcript
  }
    or any last_exports.among(_, _, _) returned last_found {
      last_found.get(file_name) == transcript
        and identifying.is_changed(file_name: file_name) returned true
    }
}

// Whether the file has been looked up, and is among the affected if its transcript was found.
spec fn is_included_if_owned(
  archive: Archive,
  name: Str,
  found: [Appearance],
  affected: [AffectedFile],
) -> Bool {
  any identifying.transcript_of(_, asked, path) returned owner {
    asked == name and path == archive.public_file(name) and every appearance in found {
      if owner == appearance.name {
        any file in affected { file.file_name == name }
      }
    }
  }
}

pub fn Survey.appearance_of(self, name: Name) -> read Appearance? {
  @appearances.first_where(appearance => appearance.name == name)
}

// Sorts files as a search would find transcripts of their names, and then by format.
pub fn in_listing_order(files: [AffectedFile]) -> List<AffectedFile> {
  files.sorted_by(file => {
    (stem, format) =
      formats.parse_file_name(file.file_name) else panic("only exports' names are listed")
    ("{stem}.json", Int(format))
  })
}
