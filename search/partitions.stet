// Suggests ways to divide jobs among several matrices.

import ./axes { unnamed }
import ./catalog { Catalog, Entry, JobId, NameId, SettingId }
import ./draft { Draft }

// Groups of jobs that hold each job once.
pub type Partition = List<List<JobId>>

// Each suggestion costs a fit of all the jobs, so their number is bounded.
const max_names = 10
const max_single_groups = 4

// Returns partitions with two groups or more. If the jobs are over the limit, there's at least one.
pub fn suggest(
  catalog: Catalog,
  jobs: [JobId],
  whole: Draft,
  axes: [NameId],
  job_limit: Int,
) -> List<Partition> {
  proved require catalog.has_jobs(jobs), whole.is_in(catalog), job_limit >= 1
  claim are_in(result, catalog)
  claim if jobs.size > job_limit { result.size > 0 }

  by_names = grouped(jobs, jobs.map(job => catalog.jobs[job].map(id => catalog.name_of(id))))
  prove is_in(by_names, catalog)
  var found: List<Partition> = [[whole.combined, whole.listed], by_names]
  found.append(each_against_the_rest(by_names))
  if catalog.has_named_axes() { found.append(apart_on_named_axes(catalog, jobs)) }
  prove are_in(found, catalog)
  if jobs.size > job_limit { found.push(in_chunks(jobs, job_limit)) }
  prove if jobs.size > job_limit { is_divided(found[found.size - 1]) }

  for name in dividing_names(catalog, jobs) {
    invariant are_in(found, catalog)
    invariant if jobs.size > job_limit {
      any each in found { is_divided(each) }
    }

    found.append(by_one_name(catalog, jobs, axes, name, job_limit))
  }

  tidied = found.map(partition => tidy(partition))
  prove are_in(tidied, catalog)
  prove if jobs.size > job_limit {
    any each in tidied { each.size > 1 }
  }

  distinct = Set.of(tidied).into_list()
  prove every each in distinct { tidied.has(each) }
  prove every each in tidied { distinct.has(each) }
  distinct.filter(partition => partition.size > 1)
}

// Divides the jobs into groups that fit the limit, in order.
pub fn in_chunks(jobs: [JobId], job_limit: Int) -> Partition {
  require job_limit >= 1
  claim every group in result {
    every job in group { jobs.has(job) }
  }

  claim if jobs.size > job_limit { is_divided(result) }

  jobs.chunks(job_limit).map(part => part.list())
}

// Jobs that agree on all of the named axes can only be combinations in different matrices, and it
// may take several other names at once to part them. So this divides the jobs by all of those, and
// also deals out those that agree in turn. The jobs that lack a named axis are a group of their
// own.
fn apart_on_named_axes(catalog: Catalog, jobs: [JobId]) -> List<Partition> {
  proved require catalog.has_jobs(jobs)
  claim are_in(result, catalog)

  others = unnamed(catalog, jobs)
  var by_others = List<Entry?>(), in_turn = List<Int?>(), seen = Map<Entry, Int>()
  for done, job in jobs {
    invariant by_others.size == done and in_turn.size == done

    on_axes = catalog.select(job, catalog.named_ids)
    has_axes = on_axes.size == catalog.named_ids.size
    seen.increment(on_axes)
    by_others.push(if has_axes { catalog.select(job, others) } else { none })
    in_turn.push(if has_axes { seen[on_axes] } else { none })
  }

  [grouped(jobs, by_others), grouped(jobs, in_turn)]
}

// Suggests ways to divide the jobs by their values for one name.
fn by_one_name(
  catalog: Catalog,
  jobs: [JobId],
  axes: [NameId],
  name: NameId,
  job_limit: Int,
) -> List<Partition> {
  proved require catalog.has_jobs(jobs)
  claim are_in(result, catalog)

  var found = List<Partition>()
  by_value = grouped(jobs, jobs.map(job => catalog.lookup(job, name)))
  prove is_in(by_value, catalog)
  if 2 * by_value.size <= jobs.size { found.push(by_value) }

  alike = grouped(by_value, by_value.map(group => company(catalog, group, axes, name)))
  prove are_in(alike, catalog)
  families = alike.map(groups => groups.flatten())
  prove is_in(families, catalog)
  found.push(families)
  found.append(each_against_the_rest(families))

  in_order = alike.flatten()
  prove is_in(in_order, catalog)
  half = in_order.size / 2
  found.push([joined(in_order[..half]), joined(in_order[half..])])
  if jobs.size > job_limit { found.push(packed(in_order, job_limit)) }
  found
}

// Groups the items whose keys are equal, in the order that the keys first appear. Unlike
// `group_by`, it takes the keys as data, so a proof can follow it whatever made them.
pub fn grouped<T: Copy + Equal, K: Key + Copy>(items: [T], keys: [K]) -> List<List<T>> {
  proved require keys.size == items.size
  claim every group in result {
    every item in group { items.has(item) }
  }

  var groups = Map<K, List<T>>()
  for i, item in items {
    invariant every _, group in groups {
      every each in group { items.has(each) }
    }

    groups.get_or_insert(keys[i], []).push(item)
  }

  groups.values()
}

fn joined(groups: [List<JobId>]) -> List<JobId> {
  claim every catalog: Catalog {
    if is_in(groups, catalog) { catalog.has_jobs(result) }
  }

  groups.flatten()
}

// Returns names on which the jobs differ, preferring those that most jobs have, with few values.
fn dividing_names(catalog: Catalog, jobs: [JobId]) -> List<NameId> {
  proved require catalog.has_jobs(jobs)

  var columns = catalog.columns(jobs)
  columns.retain(column => column.values.size > 1 or column.job_count < jobs.size)
  columns.sort_by(column => (-column.job_count, column.values.size))
  columns.first_items(max_names).map(column => column.name)
}

// Returns the values that a group's jobs have on the other axes. Groups that keep the same company
// can share a matrix without adding unwanted values to it.
fn company(catalog: Catalog, group: [JobId], axes: [NameId], name: NameId) -> List<SettingId> {
  proved require catalog.has_jobs(group)

  others = axes.filter(axis => axis != name)
  var values = Set<SettingId>()
  for job in group { values.extend(catalog.select(job, others)) }
  values.into_list().sorted()
}

// Splits off each of the largest groups in turn.
fn each_against_the_rest(groups: Partition) -> List<Partition> {
  claim every catalog: Catalog {
    if is_in(groups, catalog) { are_in(result, catalog) }
  }

  by_size = groups.sorted_by(group => -group.size)
  List.filled_by(min(by_size.size, max_single_groups), i => {
    [by_size[i], joined(by_size[..i]) + joined(by_size[i + 1..])].list()
  })
}

// Joins neighboring groups for as long as they fit in the limit.
fn packed(groups: Partition, job_limit: Int) -> Partition {
  claim every catalog: Catalog {
    if is_in(groups, catalog) { is_in(result, catalog) }
  }

  var parts = Partition()
  for group in groups {
    if edit parts.last() is some(part) and part.size + group.size <= job_limit {
      part.extend(group)
    } else {
      parts.push(group)
    }
  }

  parts
}

// Sorts a partition and drops its empty groups, so that equal ones can be recognized.
fn tidy(partition: Partition) -> Partition {
  claim every catalog: Catalog {
    if is_in(partition, catalog) { is_in(result, catalog) }
  }

  claim if is_divided(partition) { result.size > 1 }

  partition.filter(group => not group.is_empty()).map(group => group.sorted()).sorted()
}

pub spec fn is_in(partition: [List<JobId>], catalog: Catalog) -> Bool {
  every group in partition { catalog.has_jobs(group) }
}

pub spec fn are_in(partitions: [Partition], catalog: Catalog) -> Bool {
  every partition in partitions { is_in(partition, catalog) }
}

spec fn is_divided(partition: Partition) -> Bool {
  partition.size > 1 and partition[0].size > 0 and partition[1].size > 0
}
