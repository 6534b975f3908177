// Looks for short matrices that give the wanted jobs.

import ../model/canonical { Job }
import ../model/matrix { Matrix }
import ./axes
import ./catalog { Catalog }
import ./fit

pub fn propose(wanted: [Job], job_limit: Int) -> List<Matrix> {
  catalog = Catalog(wanted)
  catalog.all_jobs()
    .chunks(job_limit)
    .map(jobs => fit.thoroughly(catalog, jobs, axes.guess(catalog, jobs)).to_matrix(catalog))
}
