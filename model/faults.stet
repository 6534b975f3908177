// The jobs that a service would misread, however they were written.

import unicode
import ./matrix { Settings }

// Whether no matrix can stand for the job.
pub spec fn is_faulty(job: Settings) -> Bool {
  job.is_empty() or has_names_alike(job) or has_expression_in_name(job) or has_large_number(job)
}

// A service that ignores case would keep only one of the two.
pub spec fn has_names_alike(job: Settings) -> Bool {
  any a, _ in job {
    any b, _ in job {
      a != b and unicode.fold_full(unicode.upper(a)) == unicode.fold_full(unicode.upper(b))
    }
  }
}

// The name could turn into any other.
pub spec fn has_expression_in_name(job: Settings) -> Bool {
  any name, _ in job { name.contains(`${{`) }
}

// A service that reads numbers as floats could round it.
pub spec fn has_large_number(job: Settings) -> Bool {
  any _, value in job {
    value is :int(number) and (number > 1 << 53 or number < -(1 << 53))
  }
}
