// The office, cards and locks. They're parts of one module, since a sync, a load or a tap reaches
// into two of them. nodes/history.stet is only for the proofs.
part nodes/office, nodes/card, nodes/lock, nodes/history

import ./archive { Archive }
import ./events { TapEnding }
import ./notices { Badge, Generation, Grant, Notice }
import ./pins { PinChange, PinList, pin_limit }
import ./signing { Reason, Signing, is_made, is_signed, only_revokes, raises }
import ./tables { Table }
