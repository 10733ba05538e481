# Notes

## Open questions about the spec
- **What is a "recorded reason"?** Here it's an `assume` line, or what follows from those and the
  cited lines. Words after `because` are optional, and are repeated but not judged.
- **Does a given need a reason for what it divides by?** Here it does, like any other line.
- **Must a step use the method that it names?** Here it needn't. The method decides how many lines
  may be cited, and the step is judged by whether it follows from them.

## Rules that must always hold
1. A step that's marked valid really follows from the lines it cites and my assumptions, for all
   values. Agreeing at some values, or nearly agreeing, isn't enough.
2. Nothing is divided by or canceled without a recorded reason that it isn't zero.
3. A correct step from a faulty line is marked only as inheriting that fault: it's never called
   valid, and never blamed. The line that I'm sent to is one whose own step failed.
4. Nothing is believed about a function, except that equal arguments give equal values.
5. A correction or an assumption that I'm offered really makes the line follow.
