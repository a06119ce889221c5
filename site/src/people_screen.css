/* A list would cut this short on a phone, and hide who sent an invitation. */
.list .standing { white-space: normal }
