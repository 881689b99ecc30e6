// All that's kept of a batch's answers. Each question is counted by itself, so nothing says which
// answers were given together.
import ./questions { Reason, WouldReturn }

pub data Totals { replies: Size, reasons: Map<Reason, Size>, returns: Map<WouldReturn, Size> }

pub fn Totals.chose(self, reason: Reason) -> Size { @reasons.get(reason) else 0 }
pub fn Totals.said(self, answer: WouldReturn) -> Size { @returns.get(answer) else 0 }
