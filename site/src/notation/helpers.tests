import ./listing { read_listing }

// Each line that's skipped, as in "4: This repeats line 2."
pub fn problems(source: Str) -> List<Text> {
  read_listing(source).problems.map(problem => "{problem.line}: {problem.reason}")
}
