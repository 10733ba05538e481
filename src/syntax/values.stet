// Puts values in for a general line's names.
import ./expr { Addend, Equation, Expr, Factor }
import ./truth { World, is_numeric }

// Says that `written` means in this world what `general` does once its names have these values.
pub spec fn stands_for(written: Expr, general: Expr, values: [Expr], world: World) -> Bool {
  there = world.at_values(values)
  world.value(written) == there.value(general)
    and (if world.defines(written, :numeric) { there.defines(general, :numeric) })
    and if world.defines_each(values, :all) and there.defines(general, :all) {
      world.defines(written, :all)
    }
}

// The values go in all at once, so a name that's in one of them stays as it is.
pub fn put_in(values: [Expr], expr: Expr) -> Expr {
  claim if is_numeric(expr) { is_numeric(result) }
  claim every world: World { stands_for(result, expr, values, world) }

  match expr {
    :number(_) => expr
    :name(variable) => if variable.position is some(at) { values[at] } else { expr }
    :call(name, arguments) => :call(name, arguments.map(argument => put_in(values, argument)))
    :sum(addends) => :sum(addends.map(each => Addend { ..each, expr: put_in(values, each.expr) }))
    :product(factors) =>
      :product(factors.map(each => Factor { ..each, expr: put_in(values, each.expr) }))
    :power(base, exponent) => :power(put_in(values, base), put_in(values, exponent))
  }
}

pub fn put_in_sides(values: [Expr], equation: Equation) -> Equation {
  Equation { left: put_in(values, equation.left), right: put_in(values, equation.right) }
}
