// For the tests whose marks are all on one page.
import ./marks { Place }

pub fn at(line: Size) -> Place { Place { page: 1, line } }

pub fn on_lines(lines: [Size]) -> Set<Place> { Set.of(lines.map(at)) }
