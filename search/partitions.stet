// Suggests ways to divide jobs among several matrices.

import ./catalog { Catalog, JobId, NameId, SettingId }
import ./draft { Draft }

// Groups of jobs that hold each job once.
pub type Partition = List<List<JobId>>

// Each suggestion costs a fit of all the jobs, so their number is bounded.
const max_names = 10
const max_single_groups = 4

// Returns partitions with two groups or more. If the jobs are over the limit, there's at least one.
pub fn suggest(catalog: Catalog, whole: Draft, axes: [NameId], job_limit: Int) -> List<Partition> {
  jobs = whole.jobs()
  by_names = jobs.group_by(job => catalog.jobs[job].map(id => catalog.name_of(id))).values()
  var found: List<Partition> = [[whole.combined, whole.listed], by_names]
  found.append(each_against_the_rest(by_names))
  if jobs.size > job_limit { found.push(jobs.chunks(job_limit).map(part => part.list())) }

  for name in dividing_names(catalog, jobs) {
    by_value = jobs.group_by(job => catalog.lookup(job, name)).values()
    if 2 * by_value.size <= jobs.size { found.push(by_value) }

    alike = by_value.group_by(group => company(catalog, group, axes, name)).values()
    families = alike.map(groups => groups.flatten())
    found.push(families)
    found.append(each_against_the_rest(families))

    in_order = alike.flatten()
    half = in_order.size / 2
    found.push([in_order[..half].flatten(), in_order[half..].flatten()])
    if jobs.size > job_limit { found.push(packed(in_order, job_limit)) }
  }

  Set.of(found.map(partition => tidy(partition)))
    .into_list()
    .filter(partition => partition.size > 1)
}

// Returns names on which the jobs differ, preferring those that most jobs have, with few values.
fn dividing_names(catalog: Catalog, jobs: [JobId]) -> List<NameId> {
  var columns = catalog.columns(jobs)
  columns.retain(column => column.values.size > 1 or column.job_count < jobs.size)
  columns.sort_by(column => (-column.job_count, column.values.size))
  columns.first_items(max_names).map(column => column.name)
}

// Returns the values that a group's jobs have on the other axes. Groups that keep the same company
// can share a matrix without adding unwanted values to it.
fn company(catalog: Catalog, group: [JobId], axes: [NameId], name: NameId) -> List<SettingId> {
  others = axes.filter(axis => axis != name)
  var values = Set<SettingId>()
  for job in group { values.extend(catalog.select(job, others)) }
  values.into_list().sorted()
}

// Splits off each of the largest groups in turn.
fn each_against_the_rest(groups: Partition) -> List<Partition> {
  by_size = groups.sorted_by(group => -group.size)
  List.filled_by(min(by_size.size, max_single_groups), i => {
    [by_size[i], by_size[..i].flatten() + by_size[i + 1..].flatten()].list()
  })
}

// Joins neighboring groups for as long as they fit in the limit.
fn packed(groups: Partition, job_limit: Int) -> Partition {
  var parts = Partition()
  for group in groups {
    if edit parts.last() is some(part) and part.size + group.size <= job_limit {
      part.extend(group)
    } else {
      parts.push(group)
    }
  }

  parts
}

// Sorts a partition and drops its empty groups, so that equal ones can be recognized.
fn tidy(partition: Partition) -> Partition {
  partition.filter(group => not group.is_empty()).map(group => group.sorted()).sorted()
}
