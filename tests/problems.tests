import fractions { Problem }

// There's a row for each problem, so a new one won't compile until its words are here.
table words(problem: Problem) -> Str {
  :division_by_zero => "division by zero"
  :overflow         => "the answer doesn't fit the integer type"
  :not_positive     => "each limit, denominator or count of teeth has to be at least 1"
  :nothing_between  => "there is no fraction between two equal ones"
  :not_finite       => "the float is an infinity or not a number"
  :too_many_places  => "the decimal has more places than max_places allows"
  :malformed        => "the text isn't a number such as 3/4, 1 1/2, 0.75 or 0.1(6)"
  :nothing_allowed  => "no fraction is allowed on the side that was asked for"
}

test "each problem has its own words" {
  problem = each(Problem.all)
  expect "{problem}" == words(problem)
}
