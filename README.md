# Screen Reader Safety Net

Switches a desktop between assistive setups, and keeps speech working. See SPEC.md.
