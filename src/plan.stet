// A germination test, and what it says to do for each count of germinated seeds.
import ./request { Request }

pub type Instruction = fail_lot | sow_again | pass_lot

// A single-stage test has no second batch, and no counts that call for one.
pub data Plan {
  first: Size,          // the seeds in the first batch
  second: Size,         // the seeds in the second
  fail_below: Size,     // a first count below this fails the lot
  pass_from: Size,      // a first count of this or more passes it
  total_to_pass: Size,  // otherwise, both batches together have to reach this
}
  where first >= 1,
    fail_below <= pass_from <= first + 1,
    total_to_pass <= first + second + 1,
    (second == 0) == (fail_below == pass_from)

pub fn Plan.single_stage(seeds: Size, pass_from: Size) -> Plan {
  require seeds >= 1, pass_from <= seeds + 1

  Plan { first: seeds, second: 0, fail_below: pass_from, pass_from, total_to_pass: pass_from }
}

pub fn Plan.after_first(self, count: Int) -> Instruction {
  if count < @fail_below { :fail_lot } else if count < @pass_from { :sow_again } else { :pass_lot }
}

pub fn Plan.after_second(self, total: Int) -> Instruction {
  if total < @total_to_pass { :fail_lot } else { :pass_lot }
}

// The pass mark of the plan's last step.
pub fn Plan.final_mark(self) -> Size {
  if @second == 0 { @pass_from } else { @total_to_pass }
}

pub fn Plan.with_final_mark(self, mark: Size) -> Plan {
  require mark <= @most_seeds() + 1

  if @second == 0 { Plan.single_stage(@first, mark) } else { Plan { ..self, total_to_pass: mark } }
}

pub fn Plan.most_seeds(self) -> Int { @first + @second }

pub fn Plan.fits_bench(self, request: Request) -> Bool {
  is_in_whole_trays = @first % request.tray == 0 and @second % request.tray == 0
  most_at_once = if request.clear_bench { max(@first, @second) } else { @most_seeds() }
  is_in_whole_trays and most_at_once <= request.bench_seeds()
}

// The first batch's counts that decide a lot, as in a Plan.
pub data Cuts { fail_below: Size, pass_from: Size }

pub fn Cuts.of(plan: Plan) -> Cuts {
  Cuts { fail_below: plan.fail_below, pass_from: plan.pass_from }
}

// Whether the plan's cuts are no lower than the lenient ones, and no higher than the strict ones.
pub spec fn cuts_between(plan: Plan, lenient: Cuts, strict: Cuts) -> Bool {
  lenient.fail_below <= plan.fail_below <= strict.fail_below
    and lenient.pass_from <= plan.pass_from <= strict.pass_from
}
