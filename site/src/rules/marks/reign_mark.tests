import random
import ../level { Level }
import ../model
import ../puzzle { Puzzle }
import ../samples {
  ada, bert, cora, dan, edda, fay, gil, hal, dynasty_for, family_on, history, muddle,
  sheet_from_model, sheet_from_links, true_sheet,
}

// The monarchs are Ada, Cora, Dan, Edda and Gil.
fn marks(sheet: Sheet) -> List<Standing?> {
  history().reigns().map(reign => reign_standing(history(), reign, sheet))
}

fn claimants(sheet: Sheet) -> List<Person?> {
  history().reigns().map(reign => reign_dispute(history(), reign, sheet)?.claimant)
}

test "a blank sheet says nothing of any reign, and the answer agrees with them all" {
  expect marks(Sheet(8)) == [none, :untested, :untested, :untested, :untested]
  expect marks(true_sheet()) == [none, :agrees, :agrees, :agrees, :agrees]
}

test "a reign is judged before its monarch is joined to the founder" {
  expect marks(sheet_from_links([(gil, fay), (hal, fay)]))[4] == :agrees
  expect marks(sheet_from_links([(hal, fay), (gil, fay)]))[4] == :disagrees
}

test "someone who died before a monarch was crowned is no rival, but one who died later is" {
  expect claimants(sheet_from_links([(edda, fay)])) == [none, none, none, none, none]
  expect claimants(sheet_from_links([(dan, fay)])) == [none, none, fay, none, none]
}

test "a red reign names the foremost rival" {
  expect claimants(sheet_from_links([(hal, bert), (edda, bert), (cora, edda)]))[1] == hal
}

test "on any sheet, the marks and their claimants match the plain model" (level: Level, seed: u32) {
  var rng = random.new(seed)
  (answer, chronicle) = dynasty_for(edit rng, level)
  sheet = muddle(edit rng, answer, 0.7)
  plain = family_on(sheet)
  for reign in chronicle.reigns() {
    monarch = reign.monarch
    others = if monarch == ada { List<Person>() } else { model.rivals(chronicle, monarch) }
    foremost = plain.line_from(plain.ancestors(monarch).last() else monarch)
      .first_where(person => others.has(person) and plain.is_ahead(person, monarch))
    expected: Standing? = if others.is_empty() {
      none
    } else if foremost is not none {
      :disagrees
    } else if others.all(rival => plain.is_ahead(monarch, rival)) {
      :agrees
    } else {
      :untested
    }

    expect reign_standing(chronicle, reign, sheet) == expected
    expect reign_dispute(chronicle, reign, sheet)?.claimant == foremost
  }
}

test "in every family of five, the earliest red reign is the one that the herald disputes" {
  families = model.all_families(Level.page.size)
  for number in 1..=10 {
    chronicle = Puzzle(:page, number).evidence.chronicle
    for plain in families {
      sheet = sheet_from_model(plain)
      expect chronicle.reigns().filter_map(reign => reign_dispute(chronicle, reign, sheet)).first()
        == chronicle.first_dispute(sheet.branch(ada))
    }
  }
}
