# Bad Node or Bad Job

An HTTP service that works out whether failed computations point to a sick machine or a faulty
pipeline, and tells suspect machines to drain and test themselves.
