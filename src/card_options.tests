// What each further option changes on the card that the real main prints.
import server/scenarios
import ./helpers { usual_request }
import ./request { Request }
import ./whole_cards { Card, expect_card, large_tray_card, large_tray_request }
import ./whole_cards { no_single_stage, usual_card }

// --clear-bench

const cleared_request = Request { ..usual_request, bench: 3, clear_bench: true }

test "a bench that's cleared only has to hold one batch at a time" with scenarios {
  expect_card(cleared_request, Card {
    ..usual_card,
    second_step: """
      2. Clear the bench. Sow another 75 seeds (3 trays). Add its count to the first.
             0 to 106  FAIL the lot
           107 to 125  PASS the lot
      """,
    comparison: no_single_stage,
  })
}

const perfect_request = Request { ..cleared_request, good: 100, poor: 90, buyer_risk: 1, bench: 1 }

const perfect_card = Card {
  heading: "GERMINATION TEST: good lot 100%, poor lot 90%",
  first_step: """
    1. Sow 25 seeds (1 tray). Count the seeds that germinate.
         0 to 24  FAIL the lot
              25  SOW a second batch (step 2)
    """,
  second_step: """
    2. Clear the bench. Sow another 25 seeds (1 tray). Add its count to the first.
         0 to 49  FAIL the lot
              50  PASS the lot
    """,
  risks: """
    Grower's risk (a good lot fails)  0.0000%  limit 5%
    Buyer's risk (a poor lot passes)  0.5154%  limit 1%
    """,
  averages: """
    On average  Seeds  Trays    Second batch
    Good lot     50.0   2.00  100.0% of lots
    Poor lot     26.8   1.07    7.2% of lots
    """,
  comparison: no_single_stage,
}

test "on a bench that's cleared, even a perfect lot may need two batches" with scenarios {
  expect_card(perfect_request, perfect_card)
}

test "if a poor lot never germinates, step 1 has no row that fails it" with scenarios {
  request = Request { ..cleared_request, good: 10, poor: 0, buyer_risk: 5, tray: 3, bench: 6 }
  expect_card(request, Card {
    heading: "GERMINATION TEST: good lot 10%, poor lot 0%",
    first_step: """
      1. Sow 12 seeds (4 trays). Count the seeds that germinate.
                 0  SOW a second batch (step 2)
           1 to 12  PASS the lot
      """,
    second_step: """
      2. Clear the bench. Sow another 18 seeds (6 trays). Add its count to the first.
                 0  FAIL the lot
           1 to 30  PASS the lot
      """,
    risks: """
      Grower's risk (a good lot fails)  4.2392%  limit 5%
      Buyer's risk (a poor lot passes)  0.0000%  limit 5%
      """,
    averages: """
      On average  Seeds  Trays    Second batch
      Good lot     17.1   5.69   28.2% of lots
      Poor lot     30.0  10.00  100.0% of lots
      """,
    comparison: no_single_stage,
  })
}

// --second-batch-limit

test "a second-batch limit trades a few seeds for less waiting" with scenarios {
  request = Request { ..usual_request, second_batch_limit: 20 }
  expect_card(request, Card {
    heading: usual_card.heading,
    first_step: """
      1. Sow 75 seeds (3 trays). Count the seeds that germinate.
            0 to 62  FAIL the lot
           63 to 64  SOW a second batch (step 2)
           65 to 75  PASS the lot
      """,
    second_step: """
      2. Sow another 100 seeds (4 trays). Add its count to the first.
             0 to 150  FAIL the lot
           151 to 175  PASS the lot
      """,
    risks: """
      Grower's risk (a good lot fails)  4.8243%  limit 5%
      Buyer's risk (a poor lot passes)  9.7836%  limit 10%
      Second-batch limit: 20% of good lots, and of poor lots.
      """,
    averages: """
      On average  Seeds  Trays   Second batch
      Good lot     84.2   3.37   9.2% of lots
      Poor lot     89.7   3.59  14.7% of lots
      """,
    comparison: """
      A single-stage test takes 125 seeds (5 trays), and passes at 107 or more.
      For a good lot, this plan saves 40.8 seeds on average (32.6%).
      """,
  })
}

test "the shares of lots that sow again have as many decimal places as their limit" with scenarios {
  request = Request { ..usual_request, second_batch_limit: 53.58 }
  expect_card(request, Card {
    ..usual_card,
    risks: usual_card.risks + "\nSecond-batch limit: 53.58% of good lots, and of poor lots.",
    averages: """
      On average  Seeds  Trays    Second batch
      Good lot     78.1   3.12  37.45% of lots
      Poor lot     90.2   3.61  53.55% of lots
      """,
  })
}

test "a second-batch limit works on a bench that's cleared" with scenarios {
  request = Request { ..cleared_request, second_batch_limit: 20 }
  expect_card(request, Card {
    heading: usual_card.heading,
    first_step: """
      1. Sow 75 seeds (3 trays). Count the seeds that germinate.
            0 to 62  FAIL the lot
           63 to 65  SOW a second batch (step 2)
           66 to 75  PASS the lot
      """,
    second_step: """
      2. Clear the bench. Sow another 75 seeds (3 trays). Add its count to the first.
             0 to 127  FAIL the lot
           128 to 150  PASS the lot
      """,
    risks: """
      Grower's risk (a good lot fails)  4.5604%  limit 5%
      Buyer's risk (a poor lot passes)  7.7940%  limit 10%
      Second-batch limit: 20% of good lots, and of poor lots.
      """,
    averages: """
      On average  Seeds  Trays   Second batch
      Good lot     88.5   3.54  18.0% of lots
      Poor lot     89.2   3.57  19.0% of lots
      """,
    comparison: no_single_stage,
  })
}

const no_waiting_request = Request { ..usual_request, second_batch_limit: 0 }

const no_waiting_card = Card {
  heading: usual_card.heading,
  first_step: """
    1. Sow 125 seeds (5 trays). Count the seeds that germinate.
           0 to 106  FAIL the lot
         107 to 125  PASS the lot
    """,
  risks: """
    Grower's risk (a good lot fails)  4.2782%  limit 5%
    Buyer's risk (a poor lot passes)  6.9022%  limit 10%
    Second-batch limit: 0% of good lots, and of poor lots.
    """,
  comparison: """
    This is a single-stage test.
    No two-stage test with one final pass mark fits, keeps the second-batch limit and uses fewer seeds.
    """,
}

test "a second-batch limit of 0 leaves only single-stage tests" with scenarios {
  expect_card(no_waiting_request, no_waiting_card)
}

// --percent

test "--percent shows the rows in whole percent" with scenarios {
  request = Request { ..usual_request, percent: true }
  expect_card(request, Card {
    ..usual_card,
    first_step: """
      1. Sow 50 seeds (2 trays). Count the seeds that germinate.
         Take it as a percentage of 50 seeds, to the nearest whole number (halves go up).
             0% to 78%  FAIL the lot
            80% to 88%  SOW a second batch (step 2)
           90% to 100%  PASS the lot
      """,
    second_step: """
      2. Sow another 75 seeds (3 trays). Add its count to the first.
         Take it as a percentage of 125 seeds, to the nearest whole number (halves go up).
             0% to 85%  FAIL the lot
           86% to 100%  PASS the lot
      """,
  })
}

test "--percent works on a single-stage card" with scenarios {
  request = Request { ..no_waiting_request, percent: true }
  expect_card(request, Card {
    ..no_waiting_card,
    first_step: """
      1. Sow 125 seeds (5 trays). Count the seeds that germinate.
         Take it as a percentage of 125 seeds, to the nearest whole number (halves go up).
             0% to 85%  FAIL the lot
           86% to 100%  PASS the lot
      """,
  })
}

test "a row whose ends are the same shows its percentage once" with scenarios {
  request = Request { ..perfect_request, percent: true }
  expect_card(request, Card {
    ..perfect_card,
    first_step: """
      1. Sow 25 seeds (1 tray). Count the seeds that germinate.
         Take it as a percentage of 25 seeds, to the nearest whole number (halves go up).
           0% to 96%  FAIL the lot
                100%  SOW a second batch (step 2)
      """,
    second_step: """
      2. Clear the bench. Sow another 25 seeds (1 tray). Add its count to the first.
         Take it as a percentage of 50 seeds, to the nearest whole number (halves go up).
           0% to 98%  FAIL the lot
                100%  PASS the lot
      """,
  })
}

test "half a percent goes up" with scenarios {
  request = Request { ..usual_request, poor: 50, tray: 8, bench: 4, percent: true }
  expect_card(request, Card {
    heading: "GERMINATION TEST: good lot 90%, poor lot 50%",
    first_step: """
      1. Sow 8 seeds (1 tray). Count the seeds that germinate.
         Take it as a percentage of 8 seeds, to the nearest whole number (halves go up).
             0% to 63%  FAIL the lot
                   75%  SOW a second batch (step 2)
           88% to 100%  PASS the lot
      """,
    second_step: """
      2. Sow another 8 seeds (1 tray). Add its count to the first.
         Take it as a percentage of 16 seeds, to the nearest whole number (halves go up).
             0% to 63%  FAIL the lot
           69% to 100%  PASS the lot
      """,
    risks: """
      Grower's risk (a good lot fails)  3.8840%  limit 5%
      Buyer's risk (a poor lot passes)  7.4891%  limit 10%
      """,
    averages: """
      On average  Seeds  Trays   Second batch
      Good lot      9.2   1.15  14.9% of lots
      Poor lot      8.9   1.11  10.9% of lots
      """,
    comparison: """
      A single-stage test takes 16 seeds (2 trays), and passes at 12 or more.
      For a good lot, this plan saves 6.8 seeds on average (42.6%).
      """,
  })
}

test "--percent works with a second-batch limit" with scenarios {
  limited = Request { ..usual_request, second_batch_limit: 40, percent: true }
  request = Request { ..limited, good: 95, poor: 85, bench: 4 }
  expect_card(request, Card {
    heading: "GERMINATION TEST: good lot 95%, poor lot 85%",
    first_step: """
      1. Sow 50 seeds (2 trays). Count the seeds that germinate.
         Take it as a percentage of 50 seeds, to the nearest whole number (halves go up).
             0% to 88%  FAIL the lot
            90% to 92%  SOW a second batch (step 2)
           94% to 100%  PASS the lot
      """,
    second_step: """
      2. Sow another 50 seeds (2 trays). Add its count to the first.
         Take it as a percentage of 100 seeds, to the nearest whole number (halves go up).
             0% to 89%  FAIL the lot
           90% to 100%  PASS the lot
      """,
    risks: """
      Grower's risk (a good lot fails)  4.1867%  limit 5%
      Buyer's risk (a poor lot passes)  9.3439%  limit 10%
      Second-batch limit: 40% of good lots, and of poor lots.
      """,
    averages: """
      On average  Seeds  Trays   Second batch
      Good lot     60.1   2.40  20.2% of lots
      Poor lot     58.7   2.35  17.3% of lots
      """,
    comparison: """
      A single-stage test takes 100 seeds (4 trays), and passes at 91 or more.
      For a good lot, this plan saves 39.9 seeds on average (39.9%).
      """,
  })
}

test "more than 100 seeds are shown in percent, if the rows stay apart" with scenarios {
  request = Request { ..large_tray_request, percent: true }
  expect_card(request, Card {
    ..large_tray_card,
    first_step: """
      1. Sow 400 seeds (1 tray). Count the seeds that germinate.
         Take it as a percentage of 400 seeds, to the nearest whole number (halves go up).
             0% to 85%  FAIL the lot
           86% to 100%  PASS the lot
      """,
  })
}

test "a step keeps its counts if 98% would both fail and pass" with scenarios {
  request = Request { ..usual_request, good: 99, poor: 94, buyer_risk: 5, percent: true }
  expect_card(request, Card {
    heading: "GERMINATION TEST: good lot 99%, poor lot 94%",
    first_step: """
      1. Sow 50 seeds (2 trays). Count the seeds that germinate.
         Take it as a percentage of 50 seeds, to the nearest whole number (halves go up).
            0% to 94%  FAIL the lot
           96% to 98%  SOW a second batch (step 2)
                 100%  PASS the lot
      """,
    second_step: """
      2. Sow another 150 seeds (6 trays). Add its count to the first.
         Use the count itself here: a whole percentage of 200 seeds could fall in two rows.
             0 to 195  FAIL the lot
           196 to 200  PASS the lot
      """,
    risks: """
      Grower's risk (a good lot fails)  4.7992%  limit 5%
      Buyer's risk (a poor lot passes)  4.9202%  limit 5%
      """,
    averages: """
      On average  Seeds  Trays   Second batch
      Good lot    107.2   4.29  38.1% of lots
      Poor lot    105.6   4.23  37.1% of lots
      """,
    comparison: """
      A single-stage test takes 150 seeds (6 trays), and passes at 146 or more.
      For a good lot, this plan saves 42.8 seeds on average (28.5%).
      """,
  })
}
