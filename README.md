# trim

A Stet package that finds the fewest corrective actions that bring an aircraft's load back within its limits, and sends them to the ramp.
