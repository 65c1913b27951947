#referral { font-weight: 500; }
