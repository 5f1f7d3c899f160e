// The words in which `plan_with_terms` and `Plan.sheet` make their promises. They're written from
// what a crew does, and call none of the planner's code. Each subject has a part in rules/.

part rules/jobs, rules/limits, rules/docks, rules/model, rules/savings, rules/choice
part rules/input, rules/sheet, proofs/rules

import /docks { Step }
import ./demand { Estimate, Failures, Model }
import ./exchange { Exchange }
import ./network { Offer }
import ./sheet { Line }
import ./station { Flaw, Station }
import ./terms { BadTerm, Terms }
