// The cards that the real main prints for its six required options, compared to the letter.
import server/scenarios { CommandResult }
import ./helpers { usual_request }
import ./main { run_request, with_tool }
import ./request { Request }

// A whole card, by its paragraphs. A test that starts from another card shows just what differs.
pub data Card {
  heading: Text,
  first_step: Text,
  second_step: Text? = none,
  risks: Text,
  averages: Text? = none,
  comparison: Text = """
    This is a single-stage test.
    No two-stage test with one final pass mark fits and uses fewer seeds.
    """,
}

pub fn expect_card(request: Request, card: Card) {
  Card { heading, first_step, second_step, risks, averages, comparison } = card
  paragraphs: List<Text?> = [heading, first_step, second_step, risks, averages, comparison]
  stdout = paragraphs.filter_map(paragraph => paragraph).join("\n\n") + "\n"
  with_tool(() => { expect run_request(request) == CommandResult { stdout } })
}

pub const usual_card = Card {
  heading: "GERMINATION TEST: good lot 90%, poor lot 80%",
  first_step: """
    1. Sow 50 seeds (2 trays). Count the seeds that germinate.
          0 to 39  FAIL the lot
         40 to 44  SOW a second batch (step 2)
         45 to 50  PASS the lot
    """,
  second_step: """
    2. Sow another 75 seeds (3 trays). Add its count to the first.
           0 to 106  FAIL the lot
         107 to 125  PASS the lot
    """,
  risks: """
    Grower's risk (a good lot fails)  4.2349%  limit 5%
    Buyer's risk (a poor lot passes)  9.5929%  limit 10%
    """,
  averages: """
    On average  Seeds  Trays   Second batch
    Good lot     78.1   3.12  37.5% of lots
    Poor lot     90.2   3.61  53.6% of lots
    """,
  comparison: """
    A single-stage test takes 125 seeds (5 trays), and passes at 107 or more.
    For a good lot, this plan saves 46.9 seeds on average (37.5%).
    """,
}

test "the usual request gets a two-stage card" with scenarios {
  expect_card(usual_request, usual_card)
}

test "when one tray is enough, the card has one step" with scenarios {
  request = Request { ..usual_request, poor: 50 }
  expect_card(request, Card {
    heading: "GERMINATION TEST: good lot 90%, poor lot 50%",
    first_step: """
      1. Sow 25 seeds (1 tray). Count the seeds that germinate.
            0 to 18  FAIL the lot
           19 to 25  PASS the lot
      """,
    risks: """
      Grower's risk (a good lot fails)  0.9477%  limit 5%
      Buyer's risk (a poor lot passes)  0.7317%  limit 10%
      """,
  })
}

test "risks that are exactly at their limits meet them" with scenarios {
  request = Request { ..usual_request, grower_risk: 19, buyer_risk: 64, tray: 2, bench: 1 }
  expect_card(request, Card {
    heading: "GERMINATION TEST: good lot 90%, poor lot 80%",
    first_step: """
      1. Sow 2 seeds (1 tray). Count the seeds that germinate.
           0 to 1  FAIL the lot
                2  PASS the lot
      """,
    risks: """
      Grower's risk (a good lot fails)  19.0000%  limit 19%
      Buyer's risk (a poor lot passes)  64.0000%  limit 64%
      """,
  })
}

pub const no_single_stage = "No single-stage test fits on this bench."

test "two stages may fit on a bench that's too small for one" with scenarios {
  request = Request { ..usual_request, tray: 1, bench: 107 }
  expect_card(request, Card {
    heading: usual_card.heading,
    first_step: """
      1. Sow 101 seeds (101 trays). Count the seeds that germinate.
             0 to 85  FAIL the lot
            86 to 88  SOW a second batch (step 2)
           89 to 101  PASS the lot
      """,
    second_step: """
      2. Sow another 6 seeds (6 trays). Add its count to the first.
             0 to 90  FAIL the lot
           91 to 107  PASS the lot
      """,
    risks: """
      Grower's risk (a good lot fails)  4.8054%  limit 5%
      Buyer's risk (a poor lot passes)  9.9916%  limit 10%
      """,
    averages: """
      On average  Seeds   Trays   Second batch
      Good lot    102.0  101.99  16.5% of lots
      Poor lot    101.6  101.58   9.6% of lots
      """,
    comparison: no_single_stage,
  })
}

test "a rate of 50% with a grower's risk of 50% gets its card" with scenarios {
  request = Request { good: 50, poor: 35, grower_risk: 50, buyer_risk: 1, tray: 1, bench: 70 }
  expect_card(request, Card {
    heading: "GERMINATION TEST: good lot 50%, poor lot 35%",
    first_step: """
      1. Sow 32 seeds (32 trays). Count the seeds that germinate.
            0 to 14  FAIL the lot
           15 to 18  SOW a second batch (step 2)
           19 to 32  PASS the lot
      """,
    second_step: """
      2. Sow another 34 seeds (34 trays). Add its count to the first.
            0 to 32  FAIL the lot
           33 to 66  PASS the lot
      """,
    risks: """
      Grower's risk (a good lot fails)  49.5086%  limit 50%
      Buyer's risk (a poor lot passes)   0.9852%  limit 1%
      """,
    averages: """
      On average  Seeds  Trays   Second batch
      Good lot     49.4  49.45  51.3% of lots
      Poor lot     35.7  35.66  10.8% of lots
      """,
    comparison: """
      A single-stage test takes 57 seeds (57 trays), and passes at 29 or more.
      For a good lot, this plan saves 7.6 seeds on average (13.3%).
      """,
  })
}

pub const large_tray_request = Request { ..usual_request, tray: 400, bench: 1 }

pub const large_tray_card = Card {
  heading: usual_card.heading,
  first_step: """
    1. Sow 400 seeds (1 tray). Count the seeds that germinate.
           0 to 341  FAIL the lot
         342 to 400  PASS the lot
    """,
  risks: """
    Grower's risk (a good lot fails)  0.1715%  limit 5%
    Buyer's risk (a poor lot passes)  0.2737%  limit 10%
    """,
}

test "the pass mark balances the risks where a large tray leaves room" with scenarios {
  expect_card(large_tray_request, large_tray_card)
}

test "the pass mark balances the risks on a bench with trays to spare" with scenarios {
  request = Request { ..usual_request, poor: 70, tray: 100, bench: 4 }
  expect_card(request, Card {
    heading: "GERMINATION TEST: good lot 90%, poor lot 70%",
    first_step: """
      1. Sow 100 seeds (1 tray). Count the seeds that germinate.
             0 to 80  FAIL the lot
           81 to 100  PASS the lot
      """,
    risks: """
      Grower's risk (a good lot fails)  0.1979%  limit 5%
      Buyer's risk (a poor lot passes)  0.8888%  limit 10%
      """,
  })
}

test "the pass mark balances the risks at step 2, and in the comparison" with scenarios {
  request = Request { good: 95, poor: 85, grower_risk: 5, buyer_risk: 5, tray: 100, bench: 4 }
  expect_card(request, Card {
    heading: "GERMINATION TEST: good lot 95%, poor lot 85%",
    first_step: """
      1. Sow 100 seeds (1 tray). Count the seeds that germinate.
             0 to 90  FAIL the lot
                  91  SOW a second batch (step 2)
           92 to 100  PASS the lot
      """,
    second_step: """
      2. Sow another 100 seeds (1 tray). Add its count to the first.
             0 to 181  FAIL the lot
           182 to 200  PASS the lot
      """,
    risks: """
      Grower's risk (a good lot fails)  2.9173%  limit 5%
      Buyer's risk (a poor lot passes)  2.8998%  limit 5%
      """,
    averages: """
      On average  Seeds  Trays  Second batch
      Good lot    103.5   1.03  3.5% of lots
      Poor lot    102.8   1.03  2.8% of lots
      """,
    comparison: """
      A single-stage test takes 200 seeds (2 trays), and passes at 182 or more.
      For a good lot, this plan saves 96.5 seeds on average (48.3%).
      """,
  })
}

test "of two pass marks that tie, the higher wins" with scenarios {
  request = Request { good: 75, poor: 25, grower_risk: 50, buyer_risk: 50, tray: 4, bench: 1 }
  expect_card(request, Card {
    heading: "GERMINATION TEST: good lot 75%, poor lot 25%",
    first_step: """
      1. Sow 4 seeds (1 tray). Count the seeds that germinate.
           0 to 2  FAIL the lot
           3 to 4  PASS the lot
      """,
    risks: """
      Grower's risk (a good lot fails)  26.1719%  limit 50%
      Buyer's risk (a poor lot passes)   5.0782%  limit 50%
      """,
  })
}
