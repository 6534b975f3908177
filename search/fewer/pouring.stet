// Gets rid of whole matrices by spreading their jobs over the room that the others have left.

import ../catalog { Catalog, JobId }
import ../draft { Draft, are_in }
import ../joining

// Returns at most `most` drafts, which have the same jobs if that many can hold them. The fullest
// are kept, and those that take the others' jobs most cheaply are filled first.
pub fn pour(catalog: Catalog, take drafts: List<Draft>, job_limit: Int, most: Size) -> List<Draft> {
  proved require are_in(drafts, catalog), job_limit >= 1
  claim are_in(result, catalog)

  if drafts.size <= most { return drafts }

  drafts.sort_by(draft => -draft.job_count())
  guests = drafts[most..].flat_map(draft => draft.jobs())
  hosts = drafts[..most].map(host => (cost_per_guest(catalog, host, guests, job_limit), host))
  var filled = List<Draft>(), placed = 0
  for (_, host) in hosts.sorted_by(((cost, _)) => cost) {
    taken = guests[placed..].first_items(room_in(host, job_limit))
    filled.push(with_guests(catalog, host, taken))
    placed += taken.size
  }

  filled
}

fn room_in(host: Draft, job_limit: Int) -> Int {
  proved require job_limit >= 1
  claim result >= 0

  max(job_limit - host.job_count(), 0)
}

fn cost_per_guest(catalog: Catalog, host: Draft, guests: [JobId], job_limit: Int) -> F64 {
  proved require host.is_in(catalog), catalog.has_jobs(guests), job_limit >= 1

  taken = guests.first_items(room_in(host, job_limit))
  if taken.is_empty() { return F64.infinity() }
  (with_guests(catalog, host, taken).size(catalog) - host.size(catalog)) / F64(taken.size)
}

fn with_guests(catalog: Catalog, host: Draft, guests: [JobId]) -> Draft {
  proved require host.is_in(catalog), catalog.has_jobs(guests)
  claim result.is_in(catalog)

  if guests.is_empty() { return host }
  joining.forced(catalog, [host], guests)
}
