// The bits of a part that's all off-road, for the claims that it reads back as it was written.

part of parts

spec fn is_plain(header: Header, fitted: Fitted) -> Bool {
  are_off_road(fitted.trip.legs)
    and fitted.link is none
    and fitted.overdraft == 0
    and (fitted.trip.legs.size > 0 or not header.has_fixes)
}

// Whether the bytes are a part with this header and this trip.
pub spec fn spells(map: RoadMap, bytes: [u8], header: Header, trip: Trip) -> Bool {
  upload.is_sealed_for(map, bytes)
    and trip.map_fingerprint == map.fingerprint
    and spells_for_any_map(bytes, header, trip)
}

spec fn spells_for_any_map(bytes: [u8], header: Header, trip: Trip) -> Bool {
  bytes.size >= header_size + checksum_size
    and bytes.le32(bytes.size - 4) == crc.crc32(0, bytes[..bytes.size - 4])
    and bytes[0] == version
    and bytes.le32(9) == header.round
    and bytes.le32(13) == header.follows
    and is_body_of(bytes[header_size..bytes.size - checksum_size], header, trip)
}

spec fn is_body_of(body: [u8], header: Header, trip: Trip) -> Bool {
  header_code(header).is_prefix_of(bits_of(body))
    and is_rest_of(bits_of(body)[header_code(header).size..], header, trip)
}

spec fn header_code(header: Header) -> [Int] {
  number_code(header.number, Scale(number_width)) + [Int(header.is_last)] + [Int(header.has_fixes)]
}

// Whether these are the bits that follow the header.
spec fn is_rest_of(bits: [Int], header: Header, trip: Trip) -> Bool {
  (trip.legs.size > 0 or not header.has_fixes) and any leg_times: Timeline, stop_times: Timeline {
    upload.has_code(trip, leg_times, stop_times)
      and is_padded(bits, number_code(0, Scale(0)) + upload.trip_code(trip, leg_times, stop_times))
  }
}
