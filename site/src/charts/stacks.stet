// The bars of the tier chart.
import ../rules/pricing { Charge }
import ../rules/rates { max_blocks }
import ../rules/statement { Line }

// Tiers count from 1. Tier 0 is for use that has no rate, and so no tier.
pub data Layer { key tier: Int, units: Int }

fn layers(charges: List<Charge>?, units: Int) -> List<Layer> {
  priced = charges else return [Layer { tier: 0, units }]
  count = priced.map(charge => charge.tiers.size).max() else 0
  List.filled_by(count, i => {
    Layer { tier: i + 1, units: priced.sum(charge => charge.tiers.get(i)?.units else 0) }
  })
}

pub fn billed_stack(line: Line) -> List<Layer> {
  layers(line.billed_charges, line.bill.units).filter(layer => layer.units > 0)
}

pub fn used_stack(line: Line) -> List<Layer> {
  layers(line.charges, line.units).filter(layer => layer.units > 0)
}

// The tiers that have any use in them, for the legend.
pub fn tiers_in(lines: [Line]) -> List<Int> {
  all = lines.flat_map(line => billed_stack(line) + used_stack(line))
  List.filled_by(max_blocks + 2, tier => tier).filter(tier => all.any(layer => layer.tier == tier))
}
