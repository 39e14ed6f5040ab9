// Older clips lack two things that a change to their reading relies on. Both have to be worked out
// from the reading as it was `before`, so they're filled in when it first changes.
import ./notebook { Quote }
import ./reading/fitting
import ./reading/lazy_layout { LazyLayout }
import ./rules/clip { Clip }

// `can_move_words` is whether the change could join or part any of the reading's words.
pub fn upgrade_clips(
  edit quotes: List<Quote>,
  reading_id: Str,
  edit before: LazyLayout,
  can_move_words: Bool,
) {
  record_accepted_wordings(edit quotes, reading_id, edit before)
  if can_move_words { record_kept_pieces(edit quotes, reading_id, edit before) }
}

// An older clip doesn't say which wording its warnings were accepted for, so a change to that
// wording wouldn't open them again.
fn record_accepted_wordings(edit quotes: List<Quote>, reading_id: Str, edit before: LazyLayout) {
  claim quotes.size == old quotes.size
  claim every index, quote in quotes {
    was = (old quotes)[index].clip
    identical(quote.clip, Clip {
      ..was,
      accepted_wording: was.accepted_wording else quote.clip.accepted_wording,
    })
  }

  claim every quote in quotes {
    quote.reading_id != reading_id
      or quote.clip.accepted.is_empty()
      or quote.clip.accepted_wording is not none
  }

  for edit quote in quotes {
    if quote.reading_id != reading_id or quote.clip.accepted.is_empty() { continue }
    if quote.clip.accepted_wording is none {
      quote.clip.accepted_wording = quote.wording_in(before.get())
    }
  }
}

// Nor does it say which pieces of a broken word she kept.
fn record_kept_pieces(edit quotes: List<Quote>, reading_id: Str, edit before: LazyLayout) {
  for edit quote in quotes {
    if quote.reading_id == reading_id and not quote.clip.is_by_pieces {
      quote.clip = fitting.by_pieces(before.get(), quote.clip)
    }
  }
}
