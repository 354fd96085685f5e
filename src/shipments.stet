// A shipment is cut into pieces, and each of those is routed as a batch of its own.
import ./batches { Request }
import ./units { BatchNumber, ByteCount, max_pieces, PieceNumber }

// What a peer asked to ship. The request is for all of its bytes.
pub data Order { request: Request, piece_bytes: ByteCount }
  where request.bytes <= piece_bytes * max_pieces

pub fn Order.piece_count(self) -> PieceNumber { @request.bytes.ceil_div(@piece_bytes) }

// The last piece takes what's left.
pub fn Order.request_for(self, piece: PieceNumber) -> Request {
  bytes = if piece < @piece_count() {
    @piece_bytes
  } else {
    (@request.bytes - 1) % @piece_bytes + 1
  }

  Request { ..@request, bytes }
}

// It lists its pieces in order. How they're doing is saved only with them, so it can't be stale.
pub data Shipment { order: Order, pieces: List<BatchNumber> }
