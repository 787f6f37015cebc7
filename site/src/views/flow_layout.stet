// Lays out one half of the flow chart: the ribbons between a run's statuses and the categories.
import ../rules/results { Status }
import ../rules/rows { Category, Row }
import ../runs { Side }

// These are in pixels. flow_chart.css gives each category's button the same height.
const row_height = 32.0
pub const height = row_height * F64(Category.all.size)

const widest = 24.0
const narrowest = 1.5

// A status of none is for the tests that the run doesn't have.
const statuses: List<Status?> = [:failed, :flaky, :skipped, none, :passed]

// `top` is at the status's end, and `category_top` at the other.
pub data Ribbon {
  key category: Category,
  count: Int,
  width: F64,
  top: F64 = 0.0,
  category_top: F64,
}

pub data Source { key status: Status?, ribbons: List<Ribbon>, top: F64 = 0.0 }

pub fn Source.count(self) -> Int { @ribbons.sum(ribbon => ribbon.count) }
pub fn Source.width(self) -> F64 { @ribbons.sum(ribbon => ribbon.width) }

pub fn lay_out(all: [Row], side: Side) -> List<Source> {
  var sources = statuses.map(status => Source { status, ribbons: [] })
  largest = Category.all.map(category => all.count(row => row.category == category)).max() else 0
  for category in Category.all {
    counts = statuses.map(
      status => all.count(row => row.category == category and status_in(row, side) == status)
    )
    widths = counts.map(count => width_of(count, counts.sum(), largest))
    var category_top = row_height * (F64(Int(category)) + 0.5) - widths.sum() / 2.0
    for at, count in counts {
      if count > 0 {
        sources[at].ribbons.push(Ribbon { category, count, width: widths[at], category_top })
      }

      category_top += widths[at]
    }
  }

  sources.retain(source => not source.ribbons.is_empty())
  spread(edit sources)
  sources
}

fn status_in(row: Row, side: Side) -> Status? {
  if side == :release { row.pair.before?.status } else { row.pair.after?.status }
}

// A category's width goes by the square root of its size, or a few failures would be lost among
// thousands of passes.
fn width_of(count: Int, in_category: Int, largest: Int) -> F64 {
  if count == 0 { return 0.0 }
  whole = widest * (F64(in_category) / F64(largest)).sqrt()
  max(narrowest, whole * F64(count) / F64(in_category))
}

fn spread(edit sources: [Source]) {
  gap = (height - sources.sum(source => source.width())) / F64(sources.size + 1)
  var top = 0.0
  for edit source in sources {
    top += gap
    source.top = top
    for edit ribbon in source.ribbons {
      ribbon.top = top
      top += ribbon.width
    }
  }
}
