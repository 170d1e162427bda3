# kennels

A Stet package that assigns shelter animals to kennels, so that each serves its quarantine without
sharing a kennel or air with another animal.
