// What the analyst asks for.
import cli

// A percentage. It's a decimal, so that what she types is exactly what's worked with.
pub type Percent = Decimal(4)

// The units of a Percent in 100%.
pub const certain = 1_000_000

pub type Rate = Percent where 0 <= it <= 100, "has to be a percentage from 0 to 100"
pub type Risk = Percent where 0 < it < 100, "has to be a percentage above 0 and below 100"
pub type Positive = Int where it >= 1, "has to be at least 1"

// Finds the two-stage germination test that uses the fewest seeds on average for a good lot.
pub data Request {
  good: Rate,  // a good lot's germination rate, such as 90
  poor: Rate,  // a poor lot's germination rate, such as 80
  grower_risk: Risk,  // the highest chance you accept of failing a good lot, such as 5
  buyer_risk: Risk,  // the highest chance you accept of passing a poor lot, such as 10
  tray: Positive,  // how many seeds fill a tray
  bench: Positive,  // how many trays the bench holds at once
  clear_bench: Bool = false,  // you clear the bench between batches, so each has it to itself
  second_batch_limit: Rate? = none,  // the share of good or poor lots that may need a second batch
  percent: Bool = false,  // show a step's rows in whole percent, unless two of them would overlap
}
  where poor < good, "--poor has to be below --good",
    bench <= Size.max_items() / tray, "--tray times --bench is too many seeds to count"

pub Request is cli.Cli {
  good as "--good PERCENT",
  poor as "--poor PERCENT",
  grower_risk as "--grower-risk PERCENT",
  buyer_risk as "--buyer-risk PERCENT",
  tray as "--tray SEEDS",
  bench as "--bench TRAYS",
  clear_bench as "--clear-bench",
  second_batch_limit as "--second-batch-limit PERCENT",
  percent as "--percent"
}

pub fn Request.bench_seeds(self) -> Int { @tray * @bench }

// The most trays that a second batch can have, after a first batch of this many.
pub fn Request.room_after(self, first_trays: Int) -> Int {
  if @clear_bench { @bench } else { @bench - first_trays }
}

// The most trays that a plan can have, in both batches together.
pub fn Request.most_trays(self) -> Int { @bench + @room_after(@bench) }

// The grower is hurt when a good lot fails, and the buyer when a poor lot passes.
pub type Party = grower | buyer

pub fn Request.limit(self, party: Party) -> Risk {
  match party {
    :grower => @grower_risk
    :buyer => @buyer_risk
  }
}

// The rate of the lots that can hurt this party.
pub fn Request.rate(self, party: Party) -> Rate {
  match party {
    :grower => @good
    :buyer => @poor
  }
}
