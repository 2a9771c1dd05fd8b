# relayout

Plans how boxes travel from one layout to another, so that few pass through each other.
