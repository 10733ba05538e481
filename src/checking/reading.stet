// What's found about a line's own step, once rounding has been allowed for.
import /src/syntax/derivation { Use }
import /src/syntax/expr { Equation, Expr }
import /src/syntax/truth { Exponents, World, is_numeric }
import ./line { is_right_about_line }
import ./rounding { Accuracy }
import ./step { Judgment }

// The line stands for `side = exact`, and its other side is that value to some accuracy.
pub data Rounding { side: Expr, exact: Expr, accuracy: Accuracy }

pub fn Rounding.equation(self) -> Equation { Equation { left: @side, right: @exact } }

// If there's a rounding, the judgment is about its exact equation, and not the written one.
pub data Reading { judgment: Judgment, rounding: Rounding? = none }

// Returns the equation that was judged, which is all that a later step may rely on.
pub spec fn Reading.exact_form(self, written: Equation) -> Equation {
  rounding = @rounding else return written
  Equation { left: rounding.side, right: rounding.exact }
}

// Says that one written side is given a value that's made of numbers, and that wherever it has that
// value, the other side is a correct rounding or comes close. That one never divides by zero.
spec fn Rounding.explains(self, written: Equation, world: World) -> Bool {
  value = world.value(@exact)
  (@side == written.left or @side == written.right)
    and is_numeric(@exact)
    and world.defines(@exact, :all)
    and (every counted: Exponents {
      if world.defines(@side, counted) { world.defines_sides(written, counted) }
    })
    and if world.value(@side) == value {
      match @accuracy {
        :rounded => world.rounds(written, value)
        :close => world.comes_close(written, value)
      }
    }
}

// Says that the judgment is right, and that a line stands for what's written unless it's rounded or
// close, or would be with what it needs.
pub spec fn Reading.is_right_in(self, world: World, cited: [Use], written: Equation) -> Bool {
  is_right_about_line(@judgment, world, cited, @exact_form(written))
    and if @rounding is some(rounding) {
      @judgment.finding is :sound(_) | :needs(_)
        and not cited.is_empty()
        and rounding.explains(written, world)
    }
}
