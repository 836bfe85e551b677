"""A request and a plan, as all the scripts speak of them."""
from fractions import Fraction
from typing import NamedTuple


class Percent(Fraction):
    """A chance from 0 to 1, which keeps the percentage that it was typed as."""

    @staticmethod
    def parse(typed):
        chance = Percent(Fraction(typed) / 100)
        chance.typed = typed
        return chance


class Request(NamedTuple):
    good: Percent
    poor: Percent
    grower_risk: Percent
    buyer_risk: Percent
    tray: int
    bench: int
    clear_bench: bool = False
    second_batch_limit: Percent | None = None
    percent: bool = False

    @staticmethod
    def parse(text):
        """Reads the six required values in the order above, and any options: "90 80 5 10 25 8 --percent"."""
        good, poor, grower_risk, buyer_risk, tray, bench, *options = text.split()
        limit = dict(zip(options, options[1:])).get("--second-batch-limit")
        return Request(
            *map(Percent.parse, [good, poor, grower_risk, buyer_risk]),
            tray=int(tray),
            bench=int(bench),
            clear_bench="--clear-bench" in options,
            second_batch_limit=None if limit is None else Percent.parse(limit),
            percent="--percent" in options,
        )

    def bench_seeds(self):
        return self.tray * self.bench

    def arguments(self):
        words = ["--good", self.good.typed, "--poor", self.poor.typed]
        words += ["--grower-risk", self.grower_risk.typed, "--buyer-risk", self.buyer_risk.typed]
        words += ["--tray", str(self.tray), "--bench", str(self.bench)]
        if self.clear_bench:
            words += ["--clear-bench"]
        if self.second_batch_limit is not None:
            words += ["--second-batch-limit", self.second_batch_limit.typed]
        if self.percent:
            words += ["--percent"]
        return words

    def __repr__(self):
        return " ".join(self.arguments())


class Plan(NamedTuple):
    first: int  # the seeds in the first batch
    second: int  # the seeds in the second, or 0 for a single-stage test
    fail_below: int  # a first count below this fails the lot
    pass_from: int  # a first count of this or more passes it
    mark: int = 0  # the last step's pass mark, which only matters to the risks of two stages
