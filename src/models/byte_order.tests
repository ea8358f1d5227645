// The model of which files get the bytes when they run short.

// The files of an upload that's short of bytes, in the order that they get them when nothing is
// required. The last is a link to the first.
pub table Sheet | path: Str {
  a_pdf         | "a.pdf"
  a_stp         | "a.stp"
  b_pdf         | "b.pdf"
  inner_pdf     | "a/b.pdf"
  inner_stp     | "a/b.stp"
  link          | "0.stp"
}

pub table Wish | pattern: Str {
  pdf          | "*.pdf"
  stp          | "*.stp"
  inner        | "a/*"
}

fn Wish.covers(self, sheet: Sheet) -> Bool {
  if self is :inner { sheet.path.starts_with("a/") } else { sheet.path.ends_with(@name) }
}

pub type Purse { sizes: List<Int>, left: Int, pub readonly kept: Set<Sheet> = Set() }

fn Purse.offer(edit self, sheet: Sheet) {
  if @kept.has(sheet) or @sizes[Int(sheet)] > @left { return }
  @left -= @sizes[Int(sheet)]
  @kept.add(sheet)
}

fn Purse.counts(self, wish: Wish, sheet: Sheet) -> Bool {
  wish.covers(sheet) and @sizes[Int(sheet)] > 0
}

pub fn Purse.meets(self, wish: Wish) -> Bool { @kept.any(sheet => @counts(wish, sheet)) }

// `sizes` has one for each sheet.
pub fn share_out_bytes(bytes: Int, sizes: [Int], wanted: [Sheet], wishes: [Wish]) -> Purse {
  var purse = Purse { sizes, left: bytes }
  for sheet in Sheet.all.filter(sheet => wanted.has(sheet)) { purse.offer(sheet) }
  for wish in wishes {
    for sheet in Sheet.all {
      if not purse.meets(wish) and purse.counts(wish, sheet) { purse.offer(sheet) }
    }
  }

  for sheet in Sheet.all { purse.offer(sheet) }

  purse
}
