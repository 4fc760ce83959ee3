// The wordings that interviews' cues have had, and what a corrected file does to them.
import io
import json { Json }
import ./archive { Archive, read_record }
import ./refusal { Refusal }
import ./timing { Span }
import ./tracing
import ./transcript { Cue, Name, Passage, interviews_in }

// Picks out one cue of an interview. `rank` counts the cues before it that have the same times.
pub data Place { origin: Passage, rank: Size }

pub data History { words: Text, earlier: List<Text> }

// The cues that have ever been corrected.
pub data Corrections { by_place: Map<Place, History> }

pub Corrections is Json { is_saved = true }

pub fn Corrections.new() -> Corrections { Corrections { by_place: Map() } }

pub fn load(archive: Archive, interview: Name) -> Corrections {
  read_record<Corrections>(
    archive.corrections_file(interview)
  ) catch io.Error { reason: :missing, .. } {
    Corrections()
  }
}

// Returns the corrections of every interview that these cues quote.
pub fn load_for(archive: Archive, cues: [Cue], other_than: Name? = none) -> Corrections {
  var all = Corrections()
  for interview in interviews_in(cues) {
    if other_than == interview { continue }
    for place, history in load(archive, interview).by_place { all.by_place[place] = history }
  }

  all
}

pub fn save(archive: Archive, interview: Name, corrections: Corrections) {
  io.make_folders(archive.corrections_folder())
  io.save(archive.corrections_file(interview), json.encode(corrections))
}

pub fn forget(archive: Archive, interview: Name) {
  file = archive.corrections_file(interview)
  if io.exists(file) { io.remove(file) }
}

// A piece takes all the cues that share their times or none of them, and pieces don't overlap. So
// a cue has the same rank in every excerpt, however often that uses it.
pub fn places(cues: [Cue]) -> List<Place> {
  claim result.size == cues.size
  claim every position in 0..cues.size { result[position].origin == cues[position].origin }

  var counts = Map<(Span, Passage), Size>()
  var found = List<Place>()
  for cue in cues {
    edit count = counts.get_or_insert((cue.at, copy cue.origin), 0)
    found.push(Place { origin: cue.origin, rank: count })
    count += 1
  }

  found
}

// Returns these cues, of any transcript, in their present wording.
pub fn Corrections.apply(self, take cues: List<Cue>) -> List<Cue> {
  // Nothing changes but words.
  claim result.size == (old cues).size
  claim every position in 0..result.size { is_same_cue(result[position], (old cues)[position]) }

  // Each cue gets its corrected words if it has any, and otherwise keeps its own.
  claim if @by_place.is_empty() {
    result == old cues
  } else {
    every position in 0..result.size {
      if @by_place.get(places(old cues)[position]) is some(history) {
        result[position].words == history.words
      } else {
        result[position] == (old cues)[position]
      }
    }
  }

  // So no correction can hide a passage from a withdrawal, or add one.
  claim every passage: Passage {
    tracing.has_passage(result, passage) == tracing.has_passage(old cues, passage)
  }

  if @by_place.is_empty() { return cues }
  for position, place in places(cues) {
    if @by_place.get(place) is some(history) { cues[position].reword(history.words) }
  }

  cues
}

spec fn is_same_cue(one: Cue, other: Cue) -> Bool {
  one.at == other.at and one.origin == other.origin and one.first_wording() == other.first_wording()
}

// Returns the origins of the cues that `apply` would change.
pub fn Corrections.outdated(self, cues: [Cue]) -> List<Passage> {
  claim result.is_empty() == every position in 0..cues.size {
    if @by_place.get(places(cues)[position]) is some(history) {
      cues[position].words == history.words
    }
  }

  var found = List<Passage>()
  if @by_place.is_empty() { return found }
  for position, place in places(cues) {
    if @by_place.get(place) is some(history) and history.words != cues[position].words {
      found.push(place.origin)
    }
  }

  found
}

// Whether any of these cues has ever been corrected.
pub fn Corrections.concern(self, cues: [Cue]) -> Bool {
  places(cues).any(place => @by_place.has(place))
}

// A cue knows its own first wording, even if the list of corrections has been lost.
pub fn Corrections.history_of(self, place: Place, cue: Cue) -> History {
  if @by_place.get(place) is some(history) { return history }
  History { words: cue.words, earlier: if cue.first_words is some(first) { [first] } else { [] } }
}

// Counts the given cues that have the times and words, present or earlier, of the interview's.
pub fn Corrections.count_known(self, interview: [Cue], given: [Cue]) -> Size {
  var known = Set<(Span, Text)>()
  for position, place in places(interview) {
    cue = interview[position]
    history = @history_of(place, cue)
    for words in history.earlier + [history.words] { known.add((cue.at, words)) }
  }

  given.count(cue => known.has((cue.at, copy cue.words)))
}

// What a corrected file comes to. `changed` and `stale` have cues of the interview, as they'll be.
pub data Revision { corrections: Corrections, changed: List<Cue>, stale: List<Cue> }

pub fn Corrections.revise(self, interview: [Cue], given: [Cue], may_revert: Bool) -> Revision {
  // No cue gets new words without being counted as changed.
  claim if succeeds {
    every place, history in result.corrections.by_place {
      @by_place.get(place) == history
        or any cue in interview { cue.origin == place.origin and cue.words == history.words }
        or any cue in result.changed { cue.origin == place.origin }
    }
  }

  known = places(interview)
  new_words = match_up(known, given)
  var revision = Revision { corrections: self, changed: [], stale: [] }
  for position, cue in interview {
    place = known[position]
    var history = @history_of(place, cue)
    if new_words.get(place) is some(words) and words != history.words {
      if history.earlier.has(words) and not may_revert {
        revision.stale.push(cue)
      } else {
        history.earlier.push_unique(replace(edit history.words, copy words))
        revision.changed.push(Cue { at: cue.at, origin: cue.origin, words })
      }
    }

    if not history.earlier.is_empty() { revision.corrections.by_place[place] = history }
  }

  revision
}

// Returns the words that are given for each place.
fn match_up(known: [Place], given: [Cue]) -> Map<Place, Text> {
  known_places = Set.of(known)
  var new_words = Map<Place, Text>()
  for position, place in places(given) {
    if not known_places.has(place) {
      fail if place.rank == 0 { Refusal.no_cue(place.origin) } else { :miscounted(place.origin) }
    }

    new_words[place] = given[position].words
  }

  for place in known {
    if not new_words.has(place) and new_words.has(Place { ..place, rank: 0 }) {
      fail Refusal.miscounted(place.origin)
    }
  }

  new_words
}
