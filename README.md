# tripcoder
A Stet package that compresses a vehicle's logged positions against a road map that the sender and the receiver share. SPEC.md is its brief, and NOTES.md has its rules.
