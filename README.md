# Construction Noise Budget

An HTTP service that predicts the noise of a building site's planned work at its neighbors.
