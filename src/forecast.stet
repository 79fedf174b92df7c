// What the crew should meet in each meter, and the distance table that sums it up.
import parallel
import ./geology { Piece }
import ./plane { Reading }
import ./rocks { Outlook, is_most_demanding, names_each_once_in_order }
import ./site { Site }

// The rock between chainages `meter` and `meter + 1`.
pub fn pieces_at(site: Site, meter: Int, reading: Reading) -> List<Piece> {
  site.bore.slices(meter).flat_map(slice => site.geology.carve(slice, reading).pieces)
}

pub fn outlook_at(site: Site, meter: Int) -> Outlook {
  claim is_most_demanding(site.rocks, result)
  claim names_each_once_in_order(site.rocks, result)

  // No rock that was found goes unnamed, or gets less support than it needs.
  claim every id, rock in site.rocks {
    if pieces_at(site, meter, :expected).any(piece => piece.rock == id)
        or pieces_at(site, meter, :possible).any(piece => piece.rock == id) {
      result.names(id) and rock.support.demand <= result.support.demand
    }
  }

  // And no other rock is named.
  claim every id in 0..site.rocks.size {
    result.expected.has(id) == pieces_at(site, meter, :expected).any(piece => piece.rock == id)
  }

  claim every id in 0..site.rocks.size {
    if result.possible.has(id) {
      pieces_at(site, meter, :possible).any(piece => piece.rock == id)
    }
  }

  Outlook.of(
    site.rocks,
    pieces_at(site, meter, :expected).map(piece => piece.rock),
    pieces_at(site, meter, :possible).map(piece => piece.rock),
  )
}

// A stretch whose meters all have the same outlook. The next row starts at `to`.
pub data Row { from: Int, to: Int, outlook: Outlook } where from < to

pub fn distance_table(site: Site) -> List<Row> {
  // Every meter is covered once.
  claim run_end_to_end(result, site.bore.route.start, site.bore.route.end)
  claim every meter in site.bore.route.start..site.bore.route.end {
    result.count(row => row.from <= meter < row.to) == 1
  }

  // A row is true of each of its meters.
  claim every row in result {
    every meter in row.from..row.to { row.outlook == outlook_at(site, meter) }
  }

  claim every row in result { is_most_demanding(site.rocks, row.outlook) }
  claim every row in result { names_each_once_in_order(site.rocks, row.outlook) }

  // A new row starts only where something changes.
  claim every at in 1..result.size { result[at].outlook != result[at - 1].outlook }

  (start, end) = (site.bore.route.start, site.bore.route.end)
  outlooks = parallel.filled_by(end - start, along => outlook_at(site, start + along))
  var rows = List<Row>()
  for meter in start..end {
    outlook = outlooks[meter - start]
    if rows.last() is some(last) and last.outlook == outlook {
      rows[rows.size - 1].to = meter + 1
    } else {
      rows.push(Row { from: meter, to: meter + 1, outlook })
    }
  }

  rows
}

// No row is empty, and each begins where the one before it ends.
spec fn run_end_to_end(rows: [Row], start: Int, end: Int) -> Bool {
  if rows.is_empty() { return start == end }
  rows[0].from == start
    and rows[rows.size - 1].to == end
    and every row in rows { start <= row.from < row.to <= end }
    and every at in 1..rows.size { rows[at].from == rows[at - 1].to }
}

// The part of the tunnel that's drawn.
pub data Stretch { from: Int, to: Int } where from < to

// The rows that reach into the stretch, cut off at its ends.
pub fn Stretch.clip(self, rows: [Row]) -> List<Row> {
  // Each meter of the stretch is covered as often as it was, and no other meter is.
  claim every meter: Int {
    result.count(row => row.from <= meter < row.to)
      == if @from <= meter < @to { rows.count(row => row.from <= meter < row.to) } else { 0 }
  }

  // A row keeps its rocks and its class.
  claim every part in result {
    any row in rows {
      row.from <= part.from and part.to <= row.to and part.outlook == row.outlook
    }
  }

  // A table that spans the stretch still runs end to end.
  claim if @is_spanned_by(rows) { run_end_to_end(result, @from, @to) }

  var parts = List<Row>()
  for at, row in rows {
    invariant if @is_spanned_by(rows) {
      run_end_to_end(
        parts,
        @from,
        if at == 0 { @from } else { max(@from, min(rows[at - 1].to, @to)) },
      )
    }

    if row.from < @to and @from < row.to {
      parts.push(Row { ..row, from: max(row.from, @from), to: min(row.to, @to) })
    }
  }

  parts
}

spec fn Stretch.is_spanned_by(self, rows: [Row]) -> Bool {
  if rows.is_empty() { return false }
  (start, end) = (rows[0].from, rows[rows.size - 1].to)
  run_end_to_end(rows, start, end) and start <= @from and @to <= end
}

// A shift's table covers each meter of its stretch once, with that meter's own rocks and class.
pub proof fn clipped_table_is_true(site: Site, stretch: Stretch) {
  require site.bore.route.start <= stretch.from and stretch.to <= site.bore.route.end

  claim if distance_table(site) returns rows {
    run_end_to_end(stretch.clip(rows), stretch.from, stretch.to)
      and every meter in stretch.from..stretch.to {
        stretch.clip(rows).count(row => row.from <= meter < row.to) == 1
      }
      and every row in stretch.clip(rows) {
        every meter in row.from..row.to { row.outlook == outlook_at(site, meter) }
      }
  }
}
