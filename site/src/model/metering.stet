// What a flow meter reads. The rest of the model works in whole gallons, whatever is shown.
import ./hydraulics { Flows, Gpm }

pub table FlowUnit | symbol: Str | singular: Str | plural: Str | per_thousand_gallons: Int {
  gallons          | "gpm"       | "gallon"      | "gallons"   | 1_000
  liters           | "L/min"     | "liter"       | "liters"    | 3_785
}

// This is for one stream's flow, or for a drill's limit. To convert a total, add up its streams.
pub fn FlowUnit.convert(self, gpm: Gpm) -> Int {
  claim if self == :gallons { result == gpm }

  // It's the nearest liter, and a half goes up.
  claim if self == :liters { -500 < result * 1_000 - gpm * 3_785 <= 500 }

  (gpm * @per_thousand_gallons + 500) / 1_000
}

pub fn FlowUnit.exact_gpm(self, amount: Int) -> F64 {
  F64(amount) * 1_000.0 / F64(@per_thousand_gallons)
}

// An amount that's already in this unit, as in "5,356 L/min".
pub fn FlowUnit.show(self, amount: Int) -> Text { "{amount.with_commas()} {@symbol}" }

// The same in full, as in "5,356 liters a minute".
pub fn FlowUnit.spell_out(self, amount: Int) -> Text { "{amount.with_commas()} {@plural} a minute" }

pub type Readings { pub readonly pump: Int, pub readonly bow: Int, pub readonly stern: Int }
  // The outlets' figures add up to the pump's, in either unit.
  claim @bow + @stern == @pump

// The pump's figure is the sum of the outlets'. Rounded by itself, it could be a liter off that.
pub fn FlowUnit.read(self, flows: Flows) -> Readings {
  claim result.bow == @convert(flows.bow) and result.stern == @convert(flows.stern)
  claim if self == :gallons { result.pump == flows.pump }

  // Rounding never shows water in an outlet that has none, or hides it in one that has some.
  claim (result.bow == 0) == (flows.bow == 0) and (result.stern == 0) == (flows.stern == 0)

  // The pump's figure is never more than a liter from the truth.
  claim if self == :liters { (result.pump * 1_000 - flows.pump * 3_785).abs() <= 1_000 }

  (bow, stern) = (@convert(flows.bow), @convert(flows.stern))
  Readings { pump: bow + stern, bow, stern }
}
