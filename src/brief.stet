// What a walk through the stacks is given, whichever referee it has.
import ./absorption { Layers, Target }
import ./choices { Amount, Choice }
import ./field { Detail, Incidence }

// All that's needed to score a stack, and the limit that it has to fit.
pub data Brief { choices: [Choice], targets: [Target], incidence: Incidence, limit: Amount }

pub fn Brief.layers(self, path: [Size]) -> Layers { path.map(at => @choices[at].layer) }

// Sifting is a first look at a stack, with only as many angles as the depth calls for.
pub fn Brief.sifting(self) -> Detail { :sifting(@limit.depth) }
