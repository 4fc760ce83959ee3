// Says what a withdrawal would find, and changes nothing.
import ./archive { Archive }
import ./inspection { inspect }
import ./mistakes
import ./refusal { Refusal }
import ./registry
import ./reports { Findings }
import ./survey
import ./transcript { Passage }

pub fn preview(archive: Archive, passage: Passage) -> Findings {
  found = survey.search(archive, passage)
  files = survey.in_listing_order(found.affected_files(archive))
  public = inspect(archive, passage).without(Set.of(files.map(file => copy file.file_name)))
  public.name_untraced()
  mistakes.require_plausible(archive, passage, found)
  if not found.appearances.is_empty() and mistakes.is_interview_lost(archive, passage) {
    fail Refusal.not_in_interview(passage)
  }

  drafts = survey.drafts_of(archive, registry.running(archive), passage)
  found.require_complete()
  public.require_traced()
  Findings {
    files,
    drafts: drafts.filter(draft => not draft.positions.is_empty()),
    transcripts: found.appearances,
    unchecked: public.unchecked,
  }
}
