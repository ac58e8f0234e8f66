# sweep

Finds the poses at which a robot arm's hand loses a direction of motion.
