// What a walk through the stacks is given, whichever referee it has.
import ./absorption { Target }
import ./choices { Amount, Choice }
import ./field { Incidence }

// All that's needed to score a stack, and the limit that it has to fit.
pub data Brief { choices: [Choice], targets: [Target], incidence: Incidence, limit: Amount }
