# Force feedback without shaking

A UDP relay between a force-feedback handle and a simulated robot arm. So far, each can dial in.
